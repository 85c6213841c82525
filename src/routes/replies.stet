// The parts that several routes' replies share.
import json { Json }
import /src/local_time
import /src/periods { Period }

pub data PeriodReply is Json { from: Text, until: Text, minutes: Int }

pub fn PeriodReply.of(period: Period) -> PeriodReply {
  PeriodReply {
    from: local_time.format(period.start),
    until: local_time.format(period.end),
    minutes: period.minutes(),
  }
}
