// Finds each lake's badge a slot beside its name, where it covers nothing that has to be read.

// A part of the window, in whole pixels. `x` is its middle, and `y` is its top.
pub data Patch { x: Int, y: Int, width: Int, height: Int }

pub data Badge { width: Int, height: Int, is_warning: Bool }

pub data Label { name: Patch, badge: Badge? }

// A badge goes just under its name or just over it, and `shift` pixels to the right.
pub data Slot { is_above: Bool = false, shift: Int = 0 }

// Patches keep this far apart, which is more than rounding to whole pixels can take away.
const gap = 2

// These are in order of preference.
const all_slots: List<Slot> = [false, true].flat_map(is_above => List.filled_by(49, k => Slot {
  is_above,
  shift: if k % 2 == 0 { k } else { -k - 1 },
}))

// Returns the slot of each label's badge, or none if it's to be hidden. Warnings choose first.
pub fn arrange(labels: [Label], window: Patch) -> List<Slot?> {
  claim result.size == labels.size
  claim every at in 0..labels.size { is_legible(labels, result, at) }
  claim every at in 0..labels.size { is_shown_if_possible(labels, result, at, window) }

  var slots: List<Slot?> = List.filled(labels.size, none)
  for at, label in labels {
    invariant every done in 0..labels.size {
      if done < at and labels[done].is_warning() {
        is_shown_if_possible(labels, slots, done, window)
      } else {
        slots[done] is none
      }
    }

    if label.is_warning() { slots[at] = best_slot(labels, slots, at, window) }
  }

  for at, label in labels {
    invariant every done in 0..labels.size {
      if done < at or labels[done].is_warning() {
        is_shown_if_possible(labels, slots, done, window)
      } else {
        slots[done] is none
      }
    }

    if not label.is_warning() { slots[at] = best_slot(labels, slots, at, window) }
  }

  slots
}

// A badge that shows overlaps no other badge, and no other lake's name.
spec fn is_legible(labels: [Label], slots: [Slot?], at: Int) -> Bool {
  badge = labels[at].patch_at(slots[at]) else return true
  every other in 0..labels.size {
    other == at
      or (badge.is_clear_of(labels[other].name)
        and (labels[other].patch_at(slots[other]) is not some(patch) or badge.is_clear_of(patch)))
  }
}

// A badge is hidden only if each slot that would suit it is taken. Only another warning can take
// one from a warning.
spec fn is_shown_if_possible(labels: [Label], slots: [Slot?], at: Int, window: Patch) -> Bool {
  slots[at] is not none or every slot in all_slots {
    not suits(labels, at, slot, window) or any other in 0..labels.size {
      clash(labels[at].patch_at(slot), labels[other].patch_at(slots[other]))
        and (labels[other].is_warning() or not labels[at].is_warning())
    }
  }
}

fn best_slot(labels: [Label], slots: [Slot?], at: Int, window: Patch) -> Slot? {
  if labels[at].badge is none { return none }
  taken = List.filled_by(labels.size, other => labels[other].patch_at(slots[other]))
  all_slots.first_where(slot => {
    suits(labels, at, slot, window)
      and not taken.any(patch => clash(labels[at].patch_at(slot), patch))
  })
}

// Whether a badge here would be clear of the other names, and plainly this lake's. So it has to
// span the middle of its own name, and be nearer to that than to any other. Nor is it moved to
// where the window would cut it off.
fn suits(labels: [Label], at: Int, slot: Slot, window: Patch) -> Bool {
  own = labels[at].name
  badge = labels[at].patch_at(slot) else return false
  if 2 * slot.shift.abs() > badge.width { return false }
  if slot != Slot {} and not badge.is_within(window) { return false }
  for other, label in labels {
    if other == at { continue }
    if not badge.is_clear_of(label.name) or badge.reach_to(label.name) <= badge.reach_to(own) {
      return false
    }
  }

  true
}

fn clash(one: Patch?, other: Patch?) -> Bool {
  one is some(first) and other is some(second) and not first.is_clear_of(second)
}

fn Label.is_warning(self) -> Bool { @badge is some(badge) and badge.is_warning }

// What the badge covers there. labels.css leaves a pixel between it and the name.
fn Label.patch_at(self, chosen: Slot?) -> Patch? {
  (badge, slot) = (try @badge, try chosen)
  y = if slot.is_above { @name.y - 1 - badge.height } else { @name.y + @name.height + 1 }
  Patch { x: @name.x + slot.shift, y, width: badge.width, height: badge.height }
}

fn Patch.is_clear_of(self, other: Patch) -> Bool {
  claim every x: Int {
    every y: Int { not (result and @covers(x, y) and other.covers(x, y)) }
  }

  2 * (@x - other.x).abs() >= @width + other.width + 2 * gap
    or @y >= other.y + other.height + gap
    or other.y >= @y + @height + gap
}

spec fn Patch.covers(self, x: Int, y: Int) -> Bool {
  2 * @x - @width <= 2 * x <= 2 * @x + @width and @y <= y <= @y + @height
}

fn Patch.is_within(self, outer: Patch) -> Bool {
  2 * (@x - outer.x).abs() + @width + 2 * gap <= outer.width
    and outer.y + gap <= @y
    and @y + @height + gap <= outer.y + outer.height
}

// This grows with the distance between their middles.
fn Patch.reach_to(self, other: Patch) -> Int {
  (across, down) = (2 * (@x - other.x), 2 * (@y - other.y) + @height - other.height)
  across * across + down * down
}
