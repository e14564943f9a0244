// The travelers' colors, which style.css gives to the classes person-0 and up.

const color_count = 6

// The number in the class of the traveler at this place in the list. Past the last, they start
// over.
pub fn color_of(index: Int) -> Int { index % color_count }
