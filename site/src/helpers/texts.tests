// The texts that several files of tests paste.

pub const late = "It was late. Nobody came. We left."

// Four sentences that are a run.
pub const lamp =
  "She took the lamp. She found the stairs. She climbed them slowly. She shut the door."

// Five paragraphs, of which the first four are a run.
pub const dialogue = """
  “You came.”
  “You asked.”
  “I did.”
  “I know.”
  He pushed the menu across the table and she left it where it was.

  """

pub const door = """
  The door was shut. She took the lamp. She found the stairs. She climbed them slowly.
  Nobody came. It was very late by then, and the wind had dropped.
  """

// Too long to have been wrapped.
pub const long_line = "The diner on Route 9 was the only lit thing for eleven miles, and Nora had been sitting in its car park long enough for the windscreen to fog."

// Its lines are taken as wrapped, and joined.
pub const packed = "We packed:\nrope\ntwo lamps\nthe old map"
