// What the page tests share for aiming a mouse or a finger, and for measuring the layout.
import test_tabs { BoundingBox, BrowserTab, css, open_blank_tab }

pub type Pointer = mouse | finger

// Nothing is animated, and frames are few, which keeps Chromium quick.
pub fn open_with(pointer: Pointer, night: Int, width: Int, height: Int = 800) -> BrowserTab {
  tab = open_blank_tab()
  if pointer == :finger { tab.add_touch_screen() }
  tab.resize(width, height)
  tab.visit("/?evening={night}")
  tab.set_reduced_motion(true)
  tab.set_frame_rate(2)
  tab
}

// The middle of a rung's beat, counted from 1. It's measured from the corner of the page.
pub fn spot_of(tab: BrowserTab, beat: Int, harmonic: Int) -> (F64, F64) {
  (page, roll) = (tab.bounding_box(css("main")), tab.bounding_box(css(".roll")))
  (
    roll.x - page.x + roll.width * (F64(beat) - 0.5) / 12.0,
    roll.y - page.y + roll.height * (12.5 - F64(harmonic)) / 9.0,
  )
}

pub fn is_inside(inner: BoundingBox, outer: BoundingBox) -> Bool {
  inner.x >= outer.x
    and inner.y >= outer.y
    and inner.x + inner.width <= outer.x + outer.width
    and inner.y + inner.height <= outer.y + outer.height
}
