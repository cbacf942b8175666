import json { Json }

// Every document that Rondavia knows. The finished file counts as one too, so that the last visit
// to the onboarding desk follows the same rules as any other errand.
pub table Paper       | title: Str             | article: Str | can_expire: Bool {
  passport            | "Passport"             | "a"          | true
  visa                | "Entry visa"           | "an"         | true
  contract            | "Work contract"        | "a"          | false
  birth_certificate   | "Birth certificate"    | "a"          | false
  driving_license     | "Driving license"      | "a"          | true
  translation         | "Sworn translation"    | "a"          | false
  photos              | "Photo strip"          | "a"          | true
  guarantee           | "Employer's guarantee" | "an"         | true
  lodging_slip        | "Guesthouse slip"      | "a"          | true
  host_letter         | "Host's letter"        | "a"          | true
  medical             | "Medical certificate"  | "a"          | true
  bank_account        | "Bank account"         | "a"          | false
  lease               | "Lease"                | "a"          | true
  payslip             | "Payslip"              | "a"          | true
  address_certificate | "Address certificate"  | "an"         | true
  tax_number          | "Tax number"           | "a"          | false
  insurance           | "Health card"          | "a"          | true
  residence_card      | "Residence card"       | "a"          | true
  file                | "Finished file"        | "a"          | false
}

pub Paper is Json

// Whether a rule book may have it handed over on the spot.
pub fn Paper.can_be_instant(self) -> Bool { self is :photos | :contract }

// The paper's name in the middle of a sentence.
pub fn Paper.noun(self) -> Text { @title.lower_ascii() }

pub fn Paper.with_article(self) -> Text { "{@article} {@noun()}" }

expect Paper.visa.with_article() == "an entry visa"
