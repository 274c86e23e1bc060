// What the tester asked for, after its names have been looked up and its types checked.
import ./layouts { Layouts, TypeId }

pub data Description {
  layouts: Layouts,
  objects: Map<Text, TypeId> = Map(),  // the objects that were named by `let`
}
