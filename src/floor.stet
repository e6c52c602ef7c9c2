// The shop floor, where all connections share one press.
import shared_state { SharedState }
import ./press { Press }

pub shared port Floor = SharedState<Press>

pub fn new() -> SharedState<Press> { shared_state.new(Press()) }
