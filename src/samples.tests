// Real sentences, and times, that the tests of several modules use.
import ./transmitter { sealed }

// A class A report from 477553000, which is moored in Seattle.
pub const moored = "!AIVDM,1,1,,B,177KQJ5000G?tO`K>RA1wUbN0TKH,0*5C"

// The voyage of EVER DIADEM, 351759000, which is bound for New York.
pub const voyage_start =
  "!AIVDM,2,1,1,A,55?MbV02;H;s<HtKR20EHE:0@T4@Dn2222222216L961O5Gf0NSQEp6ClRp8,0*1C"

pub const voyage_end = "!AIVDM,2,2,1,A,88888888880,2*25"

// A sound sentence that isn't AIS.
pub const gps_time = "$GPZDA,201530.00,04,07,2002,00,00*60"

pub const start_of_2000 = 946_684_800
pub const five_oclock = 1_799_211_600  // 2027-01-06T05:00:00Z

// The moored ship's report, in two fragments.
pub fn moored_fragments(address: Str = "AIVDM") -> (Text, Text) {
  (sealed("{address},2,1,7,B,177KQJ5000G?tO,0"), sealed("{address},2,2,7,B,`K>RA1wUbN0TKH,0"))
}
