// Reads what a call would cost off its refusal. The tests and the scripts both use this.

import totals { BadPiece, BadRequest, Cost, Limits, Method, TooLarge, TotalOverflow }

// Only a call that needs neither method is answered with these.
pub const no_room = Limits { max_bytes: 0, max_steps: 0 }

// Returns none if the call is answered.
pub fn refusal_of<R>(
  call: fn() -> R fails BadPiece | BadRequest | TooLarge | TotalOverflow,
) -> TooLarge? {
  _ = call() catch TooLarge(refusal) { return refusal }
  none
}

// What a refusal says that the method would cost, or none if the call needs no room.
pub fn stated_cost<R>(
  method: Method,
  call: fn(Limits) -> R fails BadPiece | BadRequest | TooLarge | TotalOverflow,
) -> Cost? {
  refusal = try refusal_of(() => call(no_room))
  if method == :by_table { refusal.by_table } else { refusal.by_halves }
}

// The lowest limits that get the call answered by the method.
pub fn least_limits<R>(
  method: Method,
  call: fn(Limits) -> R fails BadPiece | BadRequest | TooLarge | TotalOverflow,
) -> Limits {
  cost = stated_cost(method, call) else return Limits { ..no_room, only: method }
  Limits { max_bytes: cost.bytes, max_steps: cost.steps, only: method }
}
