import ./logs { curves_of }

test "a wait is rounded to the second from its exact length" {
  // Each truck enters in the first 3 s. With 6 trucks, every other wait ends in exactly a half.
  (trucks, leaving) = (each(1..=12), each(1..=20))
  yard = curves_of(["0,0,0,yes", "{trucks},0,0,", "{trucks},{trucks},{trucks},yes"], [3, leaving])
  for truck in 1..=trucks {
    in_parts = 3 * trucks + truck * (leaving - 3)
    expect stay_of(yard, truck).rounded_seconds() == (2 * in_parts + trucks) / (2 * trucks)
  }
}
