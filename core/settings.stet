pub data Settings {
  // How many of a version's views must have had time to report back before it's judged.
  min_views: Int = 1000,
  // How long a view's reports may take to arrive. It isn't counted until then.
  report_window: Duration = 2m,
  // Roughly how often it's acceptable to name a winner between equally good headlines.
  risk: F64 = 0.05,
  // It's a draw once no version's odds of success can be better than another's by this fraction.
  draw_margin: F64 = 0.1,
  // It's also a draw after this long, as soon as every version has had its minimum of views.
  time_limit: Duration = 1h,
}
  where min_views >= 1, "the minimum number of views must be at least 1",
    report_window > 0s, "the report window must be positive",
    0.0 < risk < 1.0, "the risk must be between 0 and 1",
    draw_margin >= 0.0 and draw_margin.is_finite(),
    "the draw margin must be finite and not negative",
    time_limit > 0s, "the time limit must be positive"
