// The floor that's being edited, with its history.
import ./floors { Floor }

pub type Draft {
  pub readonly floor: Floor,
  past: List<Frozen<Floor>> = [],
  undone: List<Frozen<Floor>> = [],
}

pub fn Draft.new(floor: Floor) -> Draft { Draft { floor } }

pub spec fn Draft.undoes_to(self, floor: Floor) -> Bool {
  @past.last() is some(earlier) and earlier.value == floor
}

// A change that changes nothing isn't a step to undo.
pub fn Draft.change_to(edit self, floor: Floor) {
  if floor == @floor { return }

  @past.push(Frozen.of(replace(edit @floor, floor)))
  @undone.clear()
}

pub fn Draft.undo(edit self) {
  earlier = @past.pop() else return
  @undone.push(Frozen.of(replace(edit @floor, earlier.value)))
}

pub fn Draft.redo(edit self) {
  later = @undone.pop() else return
  @past.push(Frozen.of(replace(edit @floor, later.value)))
}
