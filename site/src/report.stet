// What one team knows about one failure, and whom that failure reaches.
import json { Json }
import ./customers { Feature, Group, Region, Version, relies_on }

// This is the end of the year 9999.
pub const last_minute = 4_223_371_679

// A time, in whole minutes since the start of 1970.
pub type Minute = Int where 0 <= it <= last_minute

pub fn minute_of(moment: Moment) -> Minute { moment.seconds().floor_div(60).clamp(0, last_minute) }

pub fn moment_of(minute: Int) -> Moment { Moment.from_seconds(minute * 60) }

// Something that a failure may or may not extend to.
pub type Part = feature(Feature) | region(Region) | version(Version)

// A report has an answer for each part of these three lists.
pub table PartList | label: Str | parts: List<Part> {
  features         | "Features" | Feature.all.map(it => Part.feature(it))
  regions          | "Regions"  | Region.all.map(it => Part.region(it))
  versions         | "Versions" | Version.all.map(it => Part.version(it))
}

pub const all_parts: List<Part> = PartList.all.flat_map(list => list.parts)

pub fn Part.list(self) -> PartList {
  match self {
    :feature(_) => :features
    :region(_) => :regions
    :version(_) => :versions
  }
}

pub fn Part.label(self) -> Text {
  match self {
    :feature(feature) => feature.label
    :region(region) => region.label
    :version(version) => version.label
  }
}

pub type Answer = failing | unknown | working
pub type Workaround = unavailable | unknown | available

// The two ways to read an incomplete report. One takes only what has been confirmed, and the other
// takes all that hasn't been ruled out.
pub type Bound = confirmed | possible

// A customer is affected if a feature that they use is failing. They're blocked as well if that
// feature is essential and has no workaround.
pub type Harm = affected | blocked

pub data Report {
  key id: Int,
  // Drawn at random, since a later report may get the same id. Older builds saved none.
  token: Int? = none,
  team: Text,
  summary: Text = "",
  reported_at: Minute,
  answers: Map<Part, Answer> = Map(),
  started_at: Minute? = none,
  workaround: Workaround = :unknown,
  // What to tell customers about the workaround.
  advice: Text = "",
  // When the workaround was found. It only counts while the workaround is available.
  workaround_at: Minute? = none,
  // When the failure ended in each region. A fix on a working region is kept, and ignored.
  fixes: Map<Region, Minute> = Map(),
}
  where (started_at else reported_at) <= reported_at, "can't begin after it was reported",
    (workaround_at else last_minute) >= (started_at else 0), "can't be eased before it began",
    fixes.all((_, at) => at >= (started_at else 0)), "can't be fixed before it began"

pub Report is Json

// Names one report for good, through any edit, and never one that has taken its place. An id can't
// do that, since ids are reused, so a report is always found and changed by its handle.
// Without a token, the time of the report stands in, since no edit changes that either.
pub data Handle { id: Int, token: Int }

pub fn Report.handle(self) -> Handle { Handle { id: @id, token: @token else @reported_at } }

pub fn Report.title(self) -> Text {
  if @team.is_blank() { "Report {@id}" } else { @team.trim() }
}

// One thing that a team has found out, or has taken back.
pub type Finding = part(Part, Answer) | start(Minute?) | workaround(Workaround)

// A start that the report can't have is turned down. timing.refusal tells the user why.
pub fn Report.updated(take self, finding: Finding) -> Report {
  // It sets the one answer that the finding is about, and leaves the rest of the report as it was.
  claim match finding {
    :part(part, answer) => result.answer(part) == answer
      and identical(result, Report { ..old self, answers: result.answers })
      and every other: Part {
        other == part or result.answer(other) == (old self).answer(other)
      }
    :start(some(start)) if start > (old self).latest_start() => identical(result, old self)
    :start(start) => identical(result, Report { ..old self, started_at: start })
    :workaround(workaround) => identical(result, Report { ..old self, workaround })
  }

  // A finding that's no news leaves nothing behind, not even a step to undo.
  claim if (old self).already_says(finding) { identical(result, old self) }

  // So no finding can make a report that would be refused when it's read back.
  claim never panics

  match finding {
    :part(part, answer) => if @answer(part) != answer { @answers[part] = answer }
    :start(start) => if @can_start_at(start else 0) { @started_at = start }
    :workaround(workaround) => @workaround = workaround
  }

  self
}

spec fn Report.already_says(self, finding: Finding) -> Bool {
  match finding {
    :part(part, answer) => @answer(part) == answer
    :start(start) => @started_at == start
    :workaround(workaround) => @workaround == workaround
  }
}

// A part that nobody has been asked about is unknown.
pub fn Report.answer(self, part: Part) -> Answer { @answers.get(part) else :unknown }

pub fn Report.covers(self, part: Part, bound: Bound) -> Bool {
  match @answer(part) {
    :failing => true
    :unknown => bound == :possible
    :working => false
  }
}

fn Report.lacks_workaround(self, bound: Bound) -> Bool {
  match @workaround {
    :unavailable => true
    :unknown => bound == :possible
    :available => false
  }
}

// Whether this failure harms the group by way of this feature, wherever the group may be.
pub fn Report.breaks(self, feature: Feature, group: Group, harm: Harm, bound: Bound) -> Bool {
  is_lost = relies_on(group.habit, feature) and @covers(:feature(feature), bound)
  match harm {
    :affected => is_lost
    :blocked => is_lost and feature.is_essential and @lacks_workaround(bound)
  }
}

// Whether this failure still harms the group.
pub fn Report.still_hits(self, group: Group, harm: Harm, bound: Bound) -> Bool {
  claim result == (@ever_hit(group, harm, bound) and @end(group.region, harm) is none)

  @covers(:region(group.region), bound)
    and @covers(:version(group.version), bound)
    and Feature.all.any(feature => @breaks(feature, group, harm, bound))
    and not @fixes.has(group.region)
}

// Whether it has harmed the group at any time. Until a workaround was found, there was none.
pub fn Report.ever_hit(self, group: Group, harm: Harm, bound: Bound) -> Bool {
  @covers(:region(group.region), bound)
    and @covers(:version(group.version), bound)
    and (harm == :affected or @lacks_workaround(bound) or @workaround_found_at() is not none)
    and Feature.all.any(feature => {
      (harm == :affected or feature.is_essential) and @breaks(feature, group, :affected, bound)
    })
}

// When this harm ended in a region, or none if it goes on. A workaround only ends being blocked.
pub fn Report.end(self, region: Region, harm: Harm) -> Minute? {
  fix = @fixes.get(region)
  if harm == :blocked and @workaround_found_at() is some(found) {
    return min(found, fix else found)
  }

  fix
}

// Whether it harms the group from this minute into the next.
pub fn Report.hits_during(self, minute: Int, group: Group, harm: Harm, bound: Bound) -> Bool {
  if @start_for_severity(bound) is some(start) and minute < start { return false }
  if @end(group.region, harm) is some(end) and minute >= end { return false }
  @ever_hit(group, harm, bound)
}

pub fn Report.fixed_at(self, region: Region) -> Minute? {
  if @answer(:region(region)) == :working { none } else { @fixes.get(region) }
}

pub fn Report.has_fix(self) -> Bool { Region.all.any(region => @fixed_at(region) is not none) }

pub fn Report.needs_fix(self, region: Region) -> Bool {
  @answer(:region(region)) != :working and not @fixes.has(region)
}

pub fn Report.is_fixed_everywhere(self) -> Bool {
  @has_fix() and not Region.all.any(region => @needs_fix(region))
}

pub fn Report.workaround_found_at(self) -> Minute? {
  if @workaround == :available { @workaround_at } else { none }
}

// Something that can only have happened once the failure had begun.
pub type Sign = report | workaround | fix(Region)

// The earliest sign, and its time. A time that's ignored is one too, since it may count again.
pub fn Report.first_sign(self) -> (Sign, Minute) {
  claim result.1 <= @reported_at and result.1 <= (@workaround_at else last_minute)
  claim every _, at in @fixes { result.1 <= at }
  claim some(result.1) == match result.0 {
    :report => some(@reported_at)
    :workaround => @workaround_at
    :fix(region) => @fixes.get(region)
  }

  var sign = Sign.report, first = @reported_at
  for region in Region.all {
    if @fixes.get(region) is some(at) and at < first { (sign, first) = (:fix(region), at) }
  }

  if @workaround_at is some(at) and at < first { return (:workaround, at) }
  (sign, first)
}

pub fn Report.latest_start(self) -> Minute { @first_sign().1 }

// A failure can't have begun after its report, one of its fixes or its workaround time.
pub fn Report.can_start_at(self, at: Minute) -> Bool { at <= @latest_start() }

pub fn Report.is_all_working(self, list: PartList) -> Bool {
  list.parts.all(part => @answer(part) == :working)
}

// A report is ruled out once every feature, every region or every version is known to work.
pub fn Report.is_ruled_out(self) -> Bool { PartList.all.any(list => @is_all_working(list)) }

// An unknown start may have been at any time, however long ago, for which these two give none. They
// differ in when it's confirmed to have begun.

// The severity now and its escalation count from the report. An earlier fix shows that it had begun
// sooner, but counting from that would let a fix raise the severity.
pub fn Report.start_for_severity(self, bound: Bound) -> Minute? {
  match bound {
    :confirmed => @started_at else @reported_at
    :possible => @started_at
  }
}

// The peak counts from the latest start that could be given, so that giving one never lowers it.
pub fn Report.start_for_peak(self, bound: Bound) -> Minute? {
  match bound {
    :confirmed => @started_at else @latest_start()
    :possible => @started_at
  }
}
