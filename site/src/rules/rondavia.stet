// The requirements of Rondavia, an invented country. A paper's usual way is listed first, and so is
// the paper that's usually shown in each slot. Taken alone, the usual ways run in circles.
import ./days { Holiday, Weekday }
import ./slots { Slot }
import ./ways { Office, Way }

const weekdays: List<Weekday> = [:monday, :tuesday, :wednesday, :thursday, :friday]

pub const holidays: List<Holiday> = [
  Holiday { month: 1, day: 1 },
  Holiday { month: 5, day: 1 },
  Holiday { month: 6, day: 14 },
  Holiday { month: 12, day: 25 },
  Holiday { month: 12, day: 26 },
]

fn office(name: Str, open_on: [Weekday]) -> Office { Office { name, open_on, shut_on: holidays } }

const desk = Office { ..office("Onboarding desk", weekdays), is_at_work: true }
const payroll = office("Payroll office", [:friday])
const consulate = office("Consulate", [:monday, :wednesday])
const migration = office("Migration Bureau", [:tuesday, :thursday])
const town_hall = office("Town hall", [:monday, :wednesday, :friday])
const revenue = office("Revenue Office", [:monday, :tuesday, :wednesday, :thursday])
const health_fund = office("Health Fund", [:wednesday, :friday])
const clinic = office("Harbor Clinic", [:monday, :thursday])
const bank = office("Bank of Rondavia", weekdays)
const post_office = office("Post office", weekdays + [:saturday])
const agency = office("Rental agency", [:tuesday, :wednesday, :thursday, :friday, :saturday])
const translator = office("Sworn translator", [:tuesday, :friday])
const studio = office("Photo studio", weekdays + [:saturday])

// It's open on holidays too.
const guesthouse = Office { name: "Station Guesthouse", open_on: Weekday.all }

const identity = Slot { label: "Identity", accepts: [:passport, :residence_card] }
const nationality = Slot { label: "Nationality", accepts: [:passport] }
const address = Slot { label: "Address", accepts: [:lease, :address_certificate, :residence_card] }
const employment = Slot { label: "Employment", accepts: [:contract] }
const sponsor = Slot { label: "Sponsor", accepts: [:guarantee] }
const likeness = Slot { label: "Likeness", accepts: [:photos] }
const health = Slot { label: "Health", accepts: [:medical] }
const account = Slot { label: "Account", accepts: [:bank_account] }
const tax = Slot { label: "Tax", accepts: [:tax_number] }
const lawful_entry = Slot { label: "Lawful entry", accepts: [:visa] }
const citizenship = Slot { label: "Citizenship", accepts: [:birth_certificate, :passport] }

const second_identity = Slot {
  label: "Second identity",
  accepts: [:driving_license, :translation, :tax_number, :residence_card],
}

const right_to_work = Slot { label: "Right to work", accepts: [:residence_card] }
const insurance = Slot { label: "Insurance", accepts: [:insurance] }
const first_address = Slot { label: "Address", accepts: [:lease, :address_certificate] }

pub const all_ways: List<Way> = [
  Way {
    id: "passport",
    task: "Apply for a new passport",
    office: consulate,
    slots: [citizenship, likeness],
    gives: :passport,
    wait: 21,
    lasts: 3650,
  },
  Way {
    id: "visa",
    task: "Apply for a new entry visa",
    office: migration,
    slots: [nationality, Slot { label: "Residence", accepts: [:residence_card] }],
    gives: :visa,
    wait: 10,
    lasts: 90,
  },
  Way {
    id: "visa-extension",
    task: "Extend the entry visa",
    office: migration,
    slots: [nationality, lawful_entry, employment],
    gives: :visa,
    wait: 5,
    lasts: 30,
  },
  Way {
    id: "contract",
    task: "Sign the work contract",
    office: desk,
    slots: [identity],
    gives: :contract,
    wait: 0,
  },
  Way {
    id: "birth-certificate",
    task: "Order a birth certificate",
    office: consulate,
    slots: [nationality],
    gives: :birth_certificate,
    wait: 14,
  },
  Way {
    id: "translation",
    task: "Have the birth certificate translated",
    office: translator,
    slots: [Slot { label: "Original", accepts: [:birth_certificate] }],
    gives: :translation,
    wait: 3,
  },
  Way {
    id: "photos",
    task: "Have photos taken",
    office: studio,
    slots: [],
    gives: :photos,
    wait: 0,
    lasts: 180,
  },
  Way {
    id: "guarantee",
    task: "Ask for an employer's guarantee",
    office: desk,
    slots: [identity, employment],
    gives: :guarantee,
    wait: 2,
    lasts: 21,
  },
  Way {
    id: "lodging-slip",
    task: "Check in at the guesthouse",
    office: guesthouse,
    slots: [identity],
    gives: :lodging_slip,
    wait: 3,
    lasts: 14,
  },
  Way {
    id: "medical",
    task: "Have a medical exam",
    office: clinic,
    slots: [identity],
    gives: :medical,
    wait: 2,
    lasts: 10,
  },
  Way {
    id: "bank-account",
    task: "Open a bank account",
    office: bank,
    slots: [identity, second_identity, address],
    gives: :bank_account,
    wait: 5,
  },
  Way {
    id: "postal-account",
    task: "Open a postal bank account",
    office: post_office,
    slots: [identity, tax, sponsor],
    gives: :bank_account,
    wait: 12,
  },
  Way {
    id: "lease",
    task: "Rent a home",
    office: agency,
    slots: [identity, Slot { label: "Income", accepts: [:payslip] }],
    gives: :lease,
    wait: 3,
    lasts: 365,
  },
  Way {
    id: "guaranteed-lease",
    task: "Rent a home on a guarantee",
    office: agency,
    slots: [identity, sponsor],
    gives: :lease,
    wait: 6,
    lasts: 365,
  },
  Way {
    id: "payslip",
    task: "Get on the payroll",
    office: payroll,
    slots: [account, employment],
    gives: :payslip,
    wait: 7,
    lasts: 60,
  },
  Way {
    id: "address-certificate",
    task: "Register an address",
    office: town_hall,
    slots: [identity, Slot { label: "Home", accepts: [:lease, :host_letter] }],
    gives: :address_certificate,
    wait: 2,
    lasts: 30,
  },
  Way {
    id: "provisional-address",
    task: "Register a provisional address",
    office: town_hall,
    slots: [identity, Slot { label: "Lodging", accepts: [:lodging_slip] }, employment],
    gives: :address_certificate,
    wait: 9,
    lasts: 10,
  },
  Way {
    id: "tax-number",
    task: "Apply for a tax number",
    office: revenue,
    slots: [identity, address, employment],
    gives: :tax_number,
    wait: 6,
  },
  Way {
    id: "insurance",
    task: "Join the Health Fund",
    office: health_fund,
    slots: [tax, account, health],
    gives: :insurance,
    wait: 4,
    lasts: 365,
  },
  Way {
    id: "residence-card",
    task: "Apply for a residence card",
    office: migration,
    slots: [nationality, lawful_entry, likeness, health, first_address],
    gives: :residence_card,
    wait: 14,
    lasts: 365,
  },
  Way {
    id: "file",
    task: "Finish the file",
    office: desk,
    slots: [identity, right_to_work, employment, account, address, tax, insurance],
    gives: :file,
    // She never waits for this, since her date is the day that she goes. But with 0 it would be an
    // instant errand, and those can't bring a contract that's signed the same day.
    wait: 1,
  },
]
