// When letting go of a tuck would win the hat. The spark, the dial and the coach call that green.
import ./attempt { Attempt }

pub fn is_spark_green(attempt: Attempt) -> Bool { attempt.landing() == :upright }
