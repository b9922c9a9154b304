// Rates sky objects for a lodge's evening session. This is all that another project can use. Each
// type is explained where src/ declares it.

pub module

import csv
import json
import time { Date, TimeOfDay }
import zone { Zone }
import ./src/almanac
import ./src/angles
import ./src/catalog
import ./src/conditions
import ./src/daylight
import ./src/horizon
import ./src/light
import ./src/local_time
import ./src/lodge
import ./src/night
import ./src/optics
import ./src/plan
import ./src/rating
import ./src/report
import ./src/request
import ./src/runs
import ./src/sheets
import ./src/sieve
import ./src/sphere

// Fails if the sun table is over a degree out, or the longitude doesn't suit the time zone. Call
// this before making a Night, which trusts both, and could otherwise recommend objects in daylight.
pub fn check_sun(site: Lodge, sun: SunTable, evening: Session) fails BadTable | BadTime {
  daylight.check(site, sun, evening)
}

// Returns the object's rating, eyepiece, windows and limit.
pub fn assess(evening: Night, object: SkyObject) -> Assessment { rating.assess(evening, object) }

// Says what keeps the object from the next rating up. Returns none for a showpiece, and for a
// must-see that a plan has lowered to worthwhile.
pub fn explain(evening: Night, object: SkyObject, assessment: Assessment, clock: Zone) -> Text? {
  report.explain(evening, object, assessment, clock)
}

// Lists the objects by rating, with times in this zone.
pub fn write_list(evening: Night, objects: [SkyObject], clock: Zone) -> Text {
  report.write_list(evening, objects, clock)
}

// Chooses what to show, and gives each object a slot.
pub fn make_plan(evening: Night, objects: [SkyObject], wanted: PlanRequest) -> Plan
    fails BadRequest {
  plan.make(evening, objects, wanted)
}

// Writes the running order of a plan that was made from this evening and these objects.
pub fn write_plan(evening: Night, objects: [SkyObject], made: Plan, clock: Zone) -> Text {
  report.write_plan(evening, objects, made, clock)
}

// Returns the lodge's time zone.
pub fn clock_of(site: Lodge) -> Zone fails BadTime { local_time.clock_of(site) }

// The session starts on `date`. If `to` is earlier than `from`, it ends on the next day.
pub fn session(clock: Zone, date: Date, from: TimeOfDay, to: TimeOfDay, guests: Guests) -> Session
    fails BadTime {
  local_time.session(clock, date, from, to, guests)
}

// Makes a PlanRequest's break. A time that's earlier than the session's start is on the next day.
pub fn break_in(clock: Zone, evening: Session, from: TimeOfDay, to: TimeOfDay) -> Break
    fails BadTime {
  local_time.break_in(clock, evening, from, to)
}

// These five each read the text of one file in a lodge's folder, as README.md describes it.
pub fn parse_lodge(text: Str) -> Lodge fails json.Error { lodge.parse(text) }

pub fn parse_catalog(text: Str) -> List<SkyObject>
    fails MissingColumn | SplitCell | csv.ParseError | csv.RecordError {
  catalog.parse(text)
}

pub fn parse_horizon(text: Str) -> Horizon
    fails BadOutline | MissingColumn | SplitCell | csv.ParseError | csv.RecordError {
  horizon.parse(text)
}

pub fn parse_sun(text: Str) -> SunTable
    fails BadTable | MissingColumn | SplitCell | csv.ParseError | csv.RecordError {
  almanac.parse_sun(text)
}

pub fn parse_moon(text: Str) -> MoonTable
    fails BadTable | MissingColumn | SplitCell | csv.ParseError | csv.RecordError {
  almanac.parse_moon(text)
}

// The lodge.
pub type Lodge = lodge.Lodge
pub type Location = sphere.Location
pub type Sky = light.Sky
pub type Telescope = optics.Telescope
pub type Eyepiece = optics.Eyepiece
pub type Pace = lodge.Pace
pub type Thresholds = lodge.Thresholds
pub type Standard = lodge.Standard
pub type Framing = optics.Framing

// The guide's tables.
pub type SkyObject = catalog.SkyObject
pub type Kind = catalog.Kind
pub type RightAscension = angles.RightAscension
pub type Declination = angles.Declination
pub type Horizon = horizon.Horizon
pub type Point = horizon.Point
pub type SunTable = almanac.SunTable
pub type SunRow = almanac.SunRow
pub type MoonTable = almanac.MoonTable
pub type MoonRow = almanac.MoonRow

// One evening.
pub type Session = night.Session
pub type Night = night.Night

// What's found for an object.
pub type Assessment = rating.Assessment
pub type Rating = rating.Rating
pub type Run = runs.Run
pub type Limit = sieve.Limit
pub type Unmet = sieve.Unmet
pub type Condition = conditions.Condition
pub type Sample = night.Sample
pub type Horizontal = sphere.Horizontal

// A running order.
pub type PlanRequest = request.PlanRequest
pub type Break = request.Break
pub type Plan = plan.Plan
pub type Slot = plan.Slot
pub type LeftOut = plan.LeftOut

// Why an input is refused.
pub type MissingColumn = sheets.MissingColumn
pub type SplitCell = sheets.SplitCell
pub type BadOutline = horizon.BadOutline
pub type BadTable = almanac.BadTable
pub type Body = almanac.Body
pub type BadTime = local_time.BadTime
pub type BadRequest = request.BadRequest

// What the fields of those types may hold.
pub type Percent = almanac.Percent
pub type Arcminutes = catalog.Arcminutes
pub type Magnitude = catalog.Magnitude
pub type Name = catalog.Name
pub type Darkness = light.Darkness
pub type Extinction = light.Extinction
pub type Glow = light.Glow
pub type Contrast = lodge.Contrast
pub type Guests = lodge.Guests
pub type Height = lodge.Height
pub type Margin = lodge.Margin
pub type MoonDistance = lodge.MoonDistance
pub type SunAltitude = lodge.SunAltitude
pub type TurnSeconds = lodge.TurnSeconds
pub type ApparentArcminutes = optics.ApparentArcminutes
pub type Eyepieces = optics.Eyepieces
pub type FieldDegrees = optics.FieldDegrees
pub type FieldPercent = optics.FieldPercent
pub type Magnification = optics.Magnification
pub type Millimeters = optics.Millimeters
pub type PlanSize = request.PlanSize
pub type RoundMinutes = request.RoundMinutes
pub type Bearing = sphere.Bearing
pub type Distance = sphere.Distance
pub type Elevation = sphere.Elevation
pub type Longitude = sphere.Longitude
