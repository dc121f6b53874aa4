// Opens the page, in the windows that the tests use.
import test_tabs { BrowserTab, open_blank_tab, open_tab, wait }

// Shift 5 opens with a bass that's 70 cm across and 184 cm long, and these cabs:
//
//     S   door 88, cabin 148 × 122   too small inside
//     M   door 85, cabin 172 × 134   the answer
//     L   door 60, cabin 196 × 146   too narrow at the door
//     XL  door 92, cabin 220 × 158   fits
pub fn open_shift() -> BrowserTab { open_muted("/?shift=5") }

pub fn open_shift_in(width: Int, height: Int, is_touch: Bool) -> BrowserTab {
  tab = open_blank_tab()
  if is_touch { tab.add_touch_screen() }
  tab.resize(width, height)
  tab.visit("/?shift=5")
  muted(tab)
}

pub fn open_muted(address: Str, browser: Str = "tab") -> BrowserTab {
  muted(open_tab(address, browser: browser))
}

// Sound would move a test from the simulated browser to Chromium, which is much slower.
fn muted(tab: BrowserTab) -> BrowserTab {
  tab.store(:local, "settings", `{"is_muted": true}`)
  tab.set_frame_rate(10)
  tab
}

// Phones held both ways and short laptop windows, on both sides of each break in the styles.
pub const window_sizes: List<(Int, Int)> = [
  (320, 500), (375, 553), (390, 664), (360, 720), (430, 721), (760, 900), (568, 280), (667, 330),
  (844, 340), (844, 400), (844, 401), (932, 430), (1024, 520), (1024, 521),
]

pub fn open_first_fare() -> BrowserTab {
  tab = open_shift()
  tab.click("Hail a cab")
  wait(1s)
  tab
}
