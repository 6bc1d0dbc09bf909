// What the page tests do as a player.
import json
import test_tabs { BrowserTab, TestColor, becomes_true, css, open_blank_tab, wait }
import vectors { Vec2, vec2 }
import ./picture/camera { Camera, Lens }
import ./rules/cage { Cage }
import ./rules/cook
import ./rules/notebook { BatchNumber, Notebook }
import ./rules/recipe { Recipe }
import ./rules/sample_tries { miss, notebook_of }
import ./rules/tracing { open_places }

pub fn first_cage() -> Cage { cook.make_cage(:trellis, 1) }

// Opens a tab at a batch, or at today's if that's none, and waits for its cage or its results. All
// of a test's tabs share what's saved. `saved_text` is for what today's page wouldn't have written.
pub fn open_game(
  batch: BatchNumber? = 1,
  saved: Notebook? = none,
  saved_text: Str? = none,
  screen: (Int, Int) = (1280, 800),
  pixel_ratio: F64 = 1.0,
  has_touch: Bool = false,
  time_zone: Str = "UTC",
) -> BrowserTab {
  tab = open_blank_tab()
  if saved is some(notebook) { save(tab, notebook) }
  if saved_text is some(text) { tab.store(:local, "notebook", text) }
  if has_touch { tab.add_touch_screen() }
  tab.resize(screen.0, screen.1, pixel_ratio: pixel_ratio)
  tab.set_time_zone(time_zone)
  tab.set_frame_rate(5)
  tab.visit(if batch is some(number) { "/?batch={number}" } else { "/" })
  expect becomes_true(
    30s,
    () => ["Turn the cage", "Spin another batch"].any(it => tab.is_visible(it)),
  )
  tab
}

// The notebook is replaced by one with just the batch's earlier cages, which scored nothing.
pub fn open_cage(recipe: Recipe, batch: BatchNumber) -> BrowserTab {
  open_game(batch: batch, saved: notebook_of(batch, batch, List.filled(Int(recipe), miss)))
}

// The page takes this for another tab's doing.
pub fn save(tab: BrowserTab, notebook: Notebook) {
  tab.store(:local, "notebook", json.encode(notebook))
}

pub fn saved_in(tab: BrowserTab) -> Notebook {
  json.decode<Notebook>(tab.stored(:local, "notebook") else "")
}

pub fn skip_turn(tab: BrowserTab) {
  expect becomes_true(30s, () => tab.is_visible("Turn the cage"))
  tab.click("Turn the cage")
  tab.click("I've seen enough")
}

// How the cage is seen when its turn has just ended.
pub fn after_turn() -> Lens { Camera { round: 0.0, up: 1.0 }.lens() }

pub fn spot_of(cage: Cage, opening: Int, lens: Lens) -> Vec2<F64> {
  lens.project(cage.openings[opening].spot())
}

// The openings that face the player and are easy to hit, widest first.
pub fn in_view(cage: Cage, lens: Lens) -> List<Int> {
  List.filled_by(cage.openings.size, i => i).filter(i => {
    cage.openings[i].width >= 50 and lens.nearness(cage.openings[i].spot()) > 0.4
  })
}

// For each opening, the places in the picture where it reaches furthest left, right, up and down,
// 1 mm from the sugar. It has none if it's too narrow or doesn't face the player.
pub fn far_ends(cage: Cage, lens: Lens) -> List<List<Vec2<F64>>> {
  var places = List.filled(cage.openings.size, List<Vec2<F64>>())
  for spot in open_places(cage.beads, 1.0) {
    opening = cage.opening_at(spot) else panic("an open place is in no opening")
    if lens.nearness(spot) > 0.75 { places[opening].push(lens.project(spot)) }
  }

  ways = [vec2(-1.0, 0.0), vec2(1.0, 0.0), vec2(0.0, -1.0), vec2(0.0, 1.0)]
  places.map(all => ways.filter_map(way => all.max_by(place => place.dot(way))))
}

fn in_pixels(tab: BrowserTab, place: Vec2<F64>) -> Vec2<F64> {
  place * (tab.bounding_box(css("#dome")).width / 1000.0)
}

pub fn point_to(tab: BrowserTab, place: Vec2<F64>) {
  pixel = in_pixels(tab, place)
  tab.point_at(css("#dome"), pixel.x, pixel.y)
}

pub fn click_at(tab: BrowserTab, place: Vec2<F64>) {
  point_to(tab, place)
  tab.pointer_down()
  tab.pointer_up()
}

// The pointer rests before it lets go, so the cage isn't flung.
pub fn drag_by(tab: BrowserTab, across: F64, down: F64) {
  start = vec2(470.0, 440.0)
  point_to(tab, start)
  tab.pointer_down()
  point_to(tab, start + vec2(across, down))
  wait(1s)
  tab.pointer_up()
}

pub fn color(tab: BrowserTab, place: Vec2<F64>) -> TestColor {
  pixel = in_pixels(tab, place)
  tab.color_at(css("#dome"), pixel.x, pixel.y)
}

// Spins the cage, from where its turn ended, until this opening is at the front, and clicks it.
pub fn choose(tab: BrowserTab, cage: Cage, opening: Int) {
  // Each drag spins the plate by one radian.
  round = Camera.facing(cage.openings[opening].spot()).round.round()
  for _ in 0..round.abs().to_int_clamped() { drag_by(tab, -round.sign() * 345.0, 0.0) }
  click_at(tab, spot_of(cage, opening, Camera { round, up: 1.0 }.lens()))
}

pub fn tab_to(tab: BrowserTab, target: Str) {
  for _ in 0..20 {
    if tab.is_focused(target) { return }
    tab.press("tab")
  }

  panic("the Tab key doesn't reach {target}")
}

// After a click in a dialog, what's under it is shielded from a double tap for half a second.
pub fn click_and_outwait_shield(tab: BrowserTab, target: Str) {
  tab.click(target)
  wait(550ms)
}

pub fn look_at(tab: BrowserTab, target: Str) {
  click_and_outwait_shield(tab, target)
  expect becomes_true(30s, () => tab.is_visible("Looking back") and tab.count(css(".points")) == 1)
}

// The berry is left in flight.
pub fn launch(tab: BrowserTab, cage: Cage, opening: Int, berry: Int) {
  skip_turn(tab)
  choose(tab, cage, opening)
  tab.type("Berry size", "{berry}")
  tab.click("Try the berry")
}

// It lasts until the verdict's shading is in, and the camera has settled.
pub fn let_it_land() { wait(7s) }

pub fn play(tab: BrowserTab, cage: Cage, opening: Int, berry: Int) {
  launch(tab, cage, opening, berry)
  let_it_land()
}

// The opening and the berry that are tried at each cage. Batch 1's score 0, 39, 47, 100 and 92.
pub const tries_in_1: List<(Int, Int)> = [(1, 240), (2, 180), (1, 230), (0, 297), (0, 260)]
pub const tries_in_4711: List<(Int, Int)> = [(1, 225), (3, 200), (0, 274), (2, 231), (0, 270)]

// Plays from the first cage, and goes on from each verdict. Returns how many lessons each one gave.
pub fn play_batch(tab: BrowserTab, batch: BatchNumber, tries: [(Int, Int)]) -> ignorable List<Int> {
  var lesson_counts = List<Int>()
  for i, (opening, berry) in tries {
    play(tab, cook.make_cage(Recipe.all[i], batch), opening, berry)
    lesson_counts.push(tab.count(css(".lesson")))
    tab.click(if i < 4 { "Next cage" } else { "See your results" })
  }

  lesson_counts
}

// One G starts the turn and another ends it. The up arrow then picks the lowest gap at the front.
pub fn choose_any_gap(tab: BrowserTab) {
  for key in ["g", "g", "up"] { tab.press(key) }
}

// The berry is left in flight, at the size that it starts with.
pub fn try_any_gap(tab: BrowserTab) {
  choose_any_gap(tab)
  tab.press("g")
}
