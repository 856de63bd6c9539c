// The state of the interface, and what the player can do to it.
import ./houses { House }
import ./plan { Plan }

pub data App { plan: Plan }

pub fn App.new() -> App { App { plan: House.bungalow.plan() } }
