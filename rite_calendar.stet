// Turns a lineage's lunar memorial dates into yearly gatherings. This is all that a user of the
// library imports. The work is done in src/, where the types have their comments and methods.
pub module

import ./src/account
import ./src/cannot_host
import ./src/choices
import ./src/customs
import ./src/family
import ./src/lunar
import ./src/notice
import ./src/plan
import ./src/report
import ./src/rites

// Plans a lunar year. It refuses faulty records, and a year that the table, the holidays or the
// records don't cover. It also refuses a year with a chosen day that can't be used, or that can't
// be hosted as arranged. In the account of hosting, such a choice or host refuses later years too.
pub fn plan_year(months: Table, holidays: Holidays, family: Family, year_number: Int) -> Plan
    fails BadFamily | CannotHost | MissingRecord | OutsideHolidays | OutsideTable | UnusableChoice {
  claim same as plan.for_year

  plan.for_year(months, holidays, family, year_number)
}

// Writes a plan as text for the secretary.
pub fn plan_text(family_name: Str, planned: Plan) -> Text { report.text(family_name, planned) }

// Returns what each household has hosted by the end of a lunar year, in the order of the records.
pub fn hosting_account(months: Table, family: Family, year_number: Int) -> List<Tally>
    fails BadFamily | CannotHost | MissingRecord | NoAccount | OutsideTable | UnusableChoice {
  claim same as account.for_year

  account.for_year(months, family, year_number)
}

// Writes those figures as text for the secretary, with a line for each household.
pub fn account_text(tallies: [Tally]) -> Text { report.account_text(tallies) }

// The lunar calendar
pub type Table = lunar.Table
pub type Year = lunar.Year
pub type Month = lunar.Month
pub type MonthDay = lunar.MonthDay
pub type LunarDate = lunar.Date
pub type Day = lunar.Day
pub type MonthNumber = lunar.MonthNumber
pub type MonthLength = lunar.MonthLength
pub type DayOfMonth = lunar.DayOfMonth

// The family's records
pub type Family = family.Family
pub type Ancestor = family.Ancestor
pub type Head = family.Head
pub type SharedRite = family.SharedRite
pub type Household = family.Household
pub type ChosenDay = family.ChosenDay
pub type Name = family.Name
pub type Generation = family.Generation

// What they say about hosting
pub type Hosting = family.Hosting
pub type HostedBefore = family.HostedBefore
pub type UsualHost = family.UsualHost
pub type Agreement = family.Agreement
pub type Excuse = family.Excuse
pub type GatheringCount = family.GatheringCount

// Its customs
pub type Customs = customs.Customs
pub type LeapMonth = customs.LeapMonth
pub type MissingThirtieth = customs.MissingThirtieth
pub type Weekend = customs.Weekend
pub type GenerationCount = customs.GenerationCount

// Notice
pub type Holidays = notice.Holidays
pub type WorkingDays = notice.WorkingDays

// A year's plan
pub type Plan = plan.Plan
pub type Gathering = plan.Gathering
pub type Invitation = plan.Invitation
pub type Rite = rites.Rite
pub type RiteKind = rites.Kind

// The account of hosting
pub type Tally = account.Tally

// Why something is refused
pub type BadTable = lunar.BadTable
pub type BadFamily = family.BadFamily
pub type CannotHost = cannot_host.CannotHost
pub type MissingRecord = rites.MissingRecord
pub type NoAccount = account.NoAccount
pub type OutsideHolidays = notice.OutsideHolidays
pub type OutsideTable = lunar.OutsideTable
pub type UnusableChoice = choices.UnusableChoice
pub type UnusableReason = choices.Reason
