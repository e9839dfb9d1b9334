// A simulated kernel that lets tasks continue on a predicted system call result, tracks who comes
// to depend on the guess, and rolls them back if it was wrong.
//
// Write your tasks as a `Program` and their surroundings as a `World`, and run them on a `Machine`.

pub module

import ./kernel/calls
import ./kernel/machine
import ./kernel/predictor
import ./kernel/report
import ./kernel/settings
import ./kernel/world

pub type Machine<P: Program> = machine.Machine<P>
pub type Settings = settings.Settings
pub type Tolerance = predictor.Tolerance

pub trait Program = calls.Program
pub type Call = calls.Call
pub type Reply = calls.Reply
pub type Ending = calls.Ending
pub type Check = calls.Check
pub type Span = calls.Span
pub type TaskId = calls.TaskId
pub type PipeId = calls.PipeId
pub type PredictorId = calls.PredictorId

pub trait World = world.World
pub type Answer = world.Answer

pub type Report = report.Report
pub type Run = report.Run
pub type Outcome = report.Outcome
pub type Predictor = predictor.Predictor
pub type TraceEntry = report.TraceEntry
pub type Activity = report.Activity
