// What a village agreed to for one season.
import ./names { GaugeName, StageName }
import ./readings { Day, Rain }

// These limits are far beyond any real crop's, and keep the search for a result short.
const max_backups = 8
const max_stages = 8
pub type Days = Int where 1 <= it <= 180

// Relief is a share of the loan.
pub type Percent = Int where 0 <= it <= 100

// The least rain that a backup has to see, as a percentage of an amount, to share that amount out.
pub type BackupMin = Int where 1 <= it <= 100

pub type Threshold = Rain where it >= 1

// The season starts on the first day of the sowing window on which the last `days` days add up to
// `rain`. Days before the window don't count.
pub data Planting { window: Days, rain: Threshold, days: Days }

// A stage fails if `spell` of its own days in a row are dry.
pub data Stage { name: StageName, days: Days, spell: Days, relief: Percent } where spell <= days

// How relief follows from the rain. Days are counted from the first day of the sowing window.
pub data Cover {
  planting: Planting,
  no_start_relief: Percent,
  wet_day: Threshold,   // A day with less rain than this is dry.
  stages: List<Stage>,  // They follow one another, from the day after the start.
} where has_valid_stages(stages)

pub data Terms {
  gauge: GaugeName,
  backups: List<GaugeName>,  // in the order that they're turned to
  first_day: Day,
  cover: Cover,
  cutoff: Day,                    // the last day on which a reading can arrive and count
  backup_min: BackupMin? = none,  // Without it, any rain at all is enough.
} where has_valid_gauges(gauge, backups) and first_day + cover.days() <= cutoff

pub fn has_valid_stages(stages: [Stage]) -> Bool {
  1 <= stages.size <= max_stages
    and stages.sum(stage => stage.relief) <= 100
    and Set.of(stages.map(stage => stage.name)).size == stages.size
}

pub fn has_valid_gauges(gauge: GaugeName, backups: [GaugeName]) -> Bool {
  backups.size <= max_backups and not backups.has(gauge) and Set.of(backups).size == backups.size
}

// The number of days whose rain can matter, which is enough for the latest start.
pub fn Cover.days(self) -> Int { @planting.window + @stages.sum(stage => stage.days) }

pub fn Terms.last_day(self) -> Day { @first_day + @cover.days() - 1 }

pub fn Terms.gauges(self) -> List<GaugeName> { [@gauge] + @backups }
