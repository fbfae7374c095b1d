pub data Settings {
  // How many of a version's views must have had time to report back before it's judged.
  min_views: Int = 1000,
  // How long a view's reports may take to arrive. It isn't counted until then.
  report_window: Duration = 2m,
  // Roughly how often it's acceptable to name a winner between equally good headlines.
  risk: F64 = 0.05,
  // It's a draw once no version's odds of success can be better than another's by this fraction.
  draw_margin: F64 = 0.1,
  // It's also a draw after this long, as soon as every version has had its minimum of views.
  time_limit: Duration = 1h,
}
