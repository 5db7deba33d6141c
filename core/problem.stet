// Why a call is refused. A refused call changes nothing.
pub table Problem   | message: Str {
  unknown_service   | "the equipment has no such service"
  duplicate_service | "the equipment already has a service of that name"
  no_limit          | "a service needs a limit in days or in running hours"
  no_meter          | "the equipment has no hour meter"
  reading_needed    | "the job resets a limit in running hours, so it needs a meter reading"
  before_start      | "the day is before the equipment's records start"
  meter_went_back   | "the meter would have run backwards"
  meter_too_fast    | "the meter would have run more than 24 hours a day"
  late_replacement  | "the meter already has a reading from after the replacement"
}
