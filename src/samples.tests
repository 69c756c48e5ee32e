// The sample district's files, and the headers for the files that tests write themselves.
import ./district { District }
import ./district_files

pub const sample_canals: Str = embed "../sample/canals.csv"
pub const sample_farms: Str = embed "../sample/farms.csv"

pub const canals_header = "canal,fed_by,capacity\n"
pub const farms_header = "farm,canal,entitlement,priority_date\n"
pub const day_header = "canal,farm,priority_date,today_cfs\n"

pub fn sample_district() -> District { district_files.read(sample_canals, sample_farms) }
