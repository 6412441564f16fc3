// The design that's being worked on, and what the tools work on in it. A drag is a run of previews,
// which is saved, and can be undone, as one step.
import storage
import extra/undo { History }
import ./design/design { Answer, Design }
import ./design/heart { Heart }
import ./design/plume { Plume }

// Only the area `:unsent` outlasts a crash. Until it has a design, one that an older version of the
// page left in `:local` stands in.
live left_behind = storage.slot("design", Design {})

live saved =
  storage.slot("design", @left_behind.value, area: :unsent, on.outside_change: adopt_saved())

pub var design = @saved.value
var history = History<Design>.new()

// The design as it was before the edit that's under way.
var before_edit: Design? = none

// The pointer that's making that edit.
pub var dragger: Int? = none

pub live can_undo = @history.can_undo()
pub live can_redo = @history.can_redo()

// The beam that was last picked, for each kind of answer.
var selected = Map<Answer, Int>()

// The heart and the plume that the tools work on.
pub live heart = @design.tiers[selected_beam(:heart)].heart
pub live plume = @design.tiers[selected_beam(:plume)].plume

// Whether the punch and the comb work on both sides at once.
pub var is_mirrored = true

pub fn set_mirrored(is_on: Bool) { @is_mirrored = is_on }

pub fn selected_beam(kind: Answer) -> Int {
  beam = @selected.get(kind) else 0
  if @design.beams_with(kind).has(beam) { beam } else { 0 }
}

pub fn select(kind: Answer, beam: Int) { @selected[kind] = beam }

pub fn add_beam() {
  change(it => it.add_beam())
  select(:plume, @design.tiers.size - 1)
}

pub fn preview(make_change: fn(edit Design)) {
  if @before_edit is none { @before_edit = @design }
  make_change(edit @design)
}

pub fn preview_heart(make_change: fn(edit Heart)) {
  beam = selected_beam(:heart)
  preview(it => make_change(edit it.tiers[beam].heart))
}

pub fn preview_plume(make_change: fn(edit Plume)) {
  beam = selected_beam(:plume)
  preview(it => make_change(edit it.tiers[beam].plume))
}

pub fn finish() {
  @dragger = none
  before = @before_edit.take() else return
  if before == @design { return }
  @history.record(before)
  @saved.set(@design)
}

pub fn cancel() {
  @dragger = none
  @design = @before_edit.take() else return
}

pub fn change(make_change: fn(edit Design)) {
  finish()
  preview(make_change)
  finish()
}

// Returns false for a second finger, or for any but the main button.
pub fn begin_drag(event: PointerEvent) -> Bool {
  if event.button != 0 or (@dragger is some(id) and id != event.id) { return false }
  finish()
  @dragger = event.id
  true
}

pub fn end_drag(event: PointerEvent) {
  if @dragger == event.id { finish() }
}

pub fn cancel_drag(event: PointerEvent) {
  if @dragger == event.id { cancel() }
}

pub fn undo() {
  finish()
  if @history.undo(edit @design) { @saved.set(@design) }
}

pub fn redo() {
  finish()
  if @history.redo(edit @design) { @saved.set(@design) }
}

// Another tab has saved. Undoing from here would erase its work.
fn adopt_saved() {
  cancel()
  @history.clear()
  @design = @saved.value
}
