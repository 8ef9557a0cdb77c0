// What the tests of layout share: sizes of screen, and what's in sight on them.
import test_tabs { BoundingBox, BrowserTab }
import ./visits { open_game }

// A width and a height, in pixels.
pub type Screen = (Int, Int)

pub const screens = [
  (320, 568), (360, 780), (561, 1200), (768, 1024), (861, 600), (861, 1100), (1024, 768),
  (1280, 800), (1920, 1080), (568, 320), (667, 375), (844, 390), (932, 430),
]

pub fn open_on(screen: Screen, address: Str) -> BrowserTab {
  tab = open_game()
  visit_on(tab, screen, address)
  tab
}

// The page opens at this size, and isn't resized to it.
pub fn visit_on(tab: BrowserTab, screen: Screen, address: Str) {
  tab.resize(screen.0, screen.1)
  tab.visit(address)
}

pub fn window(screen: Screen) -> BoundingBox {
  BoundingBox { x: 0.0, y: 0.0, width: F64(screen.0), height: F64(screen.1) }
}

// This leaves out the top and the bottom, for what may be a scroll away.
pub fn is_between_sides(inner: BoundingBox, outer: BoundingBox) -> Bool {
  outer.x <= inner.x <= outer.x + outer.width - inner.width
}

pub fn is_within(inner: BoundingBox, outer: BoundingBox) -> Bool {
  is_between_sides(inner, outer) and outer.y <= inner.y <= outer.y + outer.height - inner.height
}
