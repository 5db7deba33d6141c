// Why a call is refused. A refused call changes nothing.
pub table Problem      | message: Str {
  out_of_range         | "a day, an interval or a reading is out of range"
  blank_name           | "a name is blank"
  unknown_equipment    | "the register has no such equipment"
  duplicate_equipment  | "the register already has equipment with that id"
  unknown_service      | "the equipment has no such service"
  duplicate_service    | "the equipment already has a service of that name"
  no_limit             | "a service needs a limit in days or in running hours"
  no_meter             | "the equipment has no hour meter"
  reading_needed       | "the job resets a limit in running hours, so it needs a meter reading"
  before_start         | "the day is before the equipment's records start"
  meter_went_back      | "the meter would have run backwards"
  meter_too_fast       | "the meter would have run more than 24 hours a day"
  late_replacement     | "the meter already has a reading from after the replacement"
  future_record        | "the record is dated after today"
  repeated_replacement | "that replacement has already been recorded"
  backwards_closure    | "a closure ends before it starts"
  always_shut          | "the branch would be shut on all seven weekdays"
}
