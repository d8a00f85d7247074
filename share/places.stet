// Where an apartment is. The building is a grid, as if it were seen from the street.

// The limits are wider than any apartment building, and keep a typo from making a huge diagram.
pub type Floor = Int where -9 <= it <= 150, "Enter a floor from -9 to 150."
pub type Position = Int where 1 <= it <= 99, "Enter a number from 1 to 99."

// Positions are counted along the hall, from the same end on every floor.
pub data Place { floor: Floor, position: Position }
