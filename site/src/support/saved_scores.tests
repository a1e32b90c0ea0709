// Writes and reads what the browser keeps, as another tab would.
import json
import test_tabs { BrowserTab }
import ../rules/family { Guest }
import ../rules/holiday { Holiday, StarCount, holiday_of }

pub const stars_key = "bean-in-the-batter"
pub const best_win_key = "bean-in-the-batter-best-win"
pub const holiday_key = "bean-in-the-batter-holiday"

pub fn save_holiday(tab: BrowserTab, finders: [Guest?], stars: [StarCount] = []) {
  tab.store(:local, holiday_key, json.encode(holiday_of(finders, stars: stars)))
}

pub fn saved_holiday(tab: BrowserTab) -> Holiday {
  text = tab.stored(:local, holiday_key) else return Holiday()
  json.try_decode<Holiday>(text) else panic("the saved holiday is {text}")
}
