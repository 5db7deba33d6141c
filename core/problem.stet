// Why a call is refused. A refused call changes nothing.
pub table Problem  | message: Str {
  before_start     | "the day is before the equipment's records start"
  meter_went_back  | "the meter would have run backwards"
  meter_too_fast   | "the meter would have run more than 24 hours a day"
  late_replacement | "the meter already has a reading from after the replacement"
}
