// What the admin sets for each machine.
import json { Json }
import sql { Row }
import tzdata
import zone { Zone }

pub type BucketCount = Int where it >= 0

pub type ZoneName = Text
  where tzdata.load(it) is not none, "must be a time zone, such as Europe/Berlin"

// Up to a hundred years, so that a deadline is always a time that the database can hold.
pub type SilenceSeconds = Int where 1 <= it <= 100 * 365 * 24 * 3600

pub data Policy {
  daily: BucketCount,
  weekly: BucketCount,
  monthly: BucketCount,
  time_zone: ZoneName,
  max_silence_seconds: SilenceSeconds,
} where daily > 0 or weekly > 0 or monthly > 0, "must keep at least one bucket"

pub Policy is Json
pub Policy is Row

pub fn Policy.zone(self) -> Zone {
  claim tzdata.load(@time_zone) == some(result)

  tzdata.load(@time_zone) else panic("a ZoneName names a zone")
}
