// The kinds of thing that a file can say and we can't read. Any of them makes its lines
// approximate.
pub type Unread =
  // A style rule that may show, hide or paint any shape.
  | paint
  // One that may move any shape.
  | movement
  // One that sets a color or a variable, which a fill or a stroke may refer to.
  | color
  // An entity that isn't declared, or that grows without end.
  | entity
