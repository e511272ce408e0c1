// The incident that's being worked on.
import ./clock
import ./drill

var incident = drill.starting_at(clock.minute_of(Clock.now()))

pub live reports = @incident.reports
