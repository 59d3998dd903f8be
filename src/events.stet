// What the keeper did and noticed, in the words that the operator and the liaison read.
import json { Json }
import zone { Zone }
import ./mode { Mode }
import ./standing { Compliance }

pub data Event { at: Moment, what: Happening }

pub type Happening =
  | stood_down(machine: Text, to: Mode, households: List<Text>)
  | released(machine: Text, to: Mode)
  | checked(machine: Text, asked: Mode, running: Mode, compliance: Compliance)
  | meter_lost(household: Text)
  | meter_back(household: Text)
  | wind_lost
  | wind_back
  | started
  | stopped
  | withdrawn(machine: Text, asked: Mode)
  | hold_lost(machine: Text, asked: Mode)
  | fleet_lost
  | fleet_back
  | left_held(machine: Text, asked: Mode)
  | hold_found(machine: Text, asked: Mode)

pub Event is Json

pub fn Event.line(self, local: Zone) -> Text {
  "{local.format("%H:%M:%S", @at)} {@what.describe()}"
}

pub fn Happening.describe(self) -> Text {
  match self {
    :stood_down(machine, to, []) => "{machine} was asked to {to.verb}."
    :stood_down(machine, to, households) =>
      "{machine} was asked to {to.verb}, for {households.join(", ")}."
    :released(machine, to) => "{machine} was released, and may {to.verb}."
    :withdrawn(machine, asked) =>
      "The request to {machine} to {asked.verb} was withdrawn. It never reached the fleet system."
    :hold_found(machine, asked) => describe_found(machine, asked)
    :hold_lost(machine, asked) =>
      "The fleet system no longer has the request to {machine} to {asked.verb}."
    :left_held(machine, asked) => "{machine} is no longer in the site file. It's still held (asked to {asked.verb}), and must be released by hand."
    :checked(machine, asked, running, compliance) => match compliance {
      :waiting => describe_found(machine, asked)  // An older keeper saved `hold_found` like this.
      :complied => "{machine} complied, and is {running.words}."
      :ignored =>
        "{machine} has NOT complied with the request to {asked.verb}. It's {running.words}."
      :undelivered =>
        "{machine} is {running.words}. The fleet system has NOT taken the request to {asked.verb}."
      :unconfirmed => "{machine} could NOT be checked, so it's counted as {running.words}."
      :doubted => "{machine} is {running.words}, so it's no longer counted on to {asked.verb}."
    }
    :meter_lost(household) => "The meter at {household} has stopped giving readings."
    :meter_back(household) => "The meter at {household} is giving readings again."
    :wind_lost => "The wind isn't known, so the worst one is assumed."
    :wind_back => "The wind is known again."
    :fleet_lost => "The fleet system has stopped giving reports."
    :fleet_back => "The fleet system is giving reports again."
    :started => "The keeper started."
    :stopped => "The keeper was stopped."
  }
}

fn describe_found(machine: Str, asked: Mode) -> Text {
  "{machine} already had a request to {asked.verb}."
}
