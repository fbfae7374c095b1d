pub data Settings {
  // How many of a version's views must have had time to report back before it's judged.
  min_views: Int = 1000,
  // How long a view's reports may take to arrive. It isn't counted until then.
  report_window: Duration = 2m,
}
  where min_views >= 1, "the minimum number of views must be at least 1",
    report_window > 0s, "the report window must be positive"
