// The command line. The comments here are printed by --help.
pub module

import cli
import model/hashing { SlotCount }
import model/logistic { Decay, Method, Rate, Settings }

// Trains a logistic regression model one event at a time, and keeps it in the folder MODEL.
pub type Command =
  | init(model: cli.File, Init)    // make a model that has learned nothing
  | train(model: cli.File, Train)  // learn from `1 free=2 winner=1`, and score `? free=1`
  | score(model: cli.File, Score)  // print a probability for each line such as `free=1`
  | status(model: cli.File)        // print the settings, the counts and the losses
  | weights(model: cli.File)       // print the bias, and each slot that has learned something

pub Command is cli.Cli

pub data Init {
  slots: SlotCount = 262_144,  // hash the names of features into N weights
  rate: Rate = 0.1,  // start with this learning rate
  decay: Decay?,  // after t events, divide the rate by sqrt(1 + t / N), where N is 1000 by default
  adaptive: Bool,  // give each slot its own scale and rate, so that values need no scaling
} where not adaptive or decay is none, "--decay can't be used with --adaptive"

const default_decay = 1000

pub fn Init.settings(self) -> Settings {
  method: Method = if @adaptive { :adaptive } else { :plain(@decay else default_decay) }
  Settings { slots: @slots, rate: @rate, method }
}

pub type EventCount = Int where it >= 0
pub type ByteCount = Int where it >= 1

pub data Train {
  file: cli.File?,  // or else standard input
  after: EventCount?,  // the input follows event N, so skip what's been learned of it
  skip_bad: Bool,  // leave out each bad line and count it, and answer a bad question with `none`
  snapshot_bytes: ByteCount = 4_194_304,  // let the log grow by at least N bytes between snapshots
}

Train is cli.Cli { file as "FILE" }

pub data Score {
  file: cli.File?,  // or else standard input
}

Score is cli.Cli { file as "FILE" }
