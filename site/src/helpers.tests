// The page's clock starts at 9:00 on Monday 1 March 2027, in UTC.
import test_tabs { BrowserTab }
import ./rules/leaflets { Test }

pub fn book(tab: BrowserTab, test: Test, date: Str, time: Str) {
  tab.click(test.title)
  tab.type("Date of {test.noun}", date)
  tab.type("Time of {test.noun}", time)
}
