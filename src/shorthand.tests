// Lets a test write a case on one line, with "|" between the lines of its file.
import ./case_file
import ./cases { Case }
import ./offers { Offer }

pub fn case_of(lines: Str, sentencing: Str = "2027-03-01") -> Case {
  case_file.parse("sentencing: {sentencing}\n{lines.replace("|", "\n")}")
}

// The lines all go under one offer.
pub fn offer_of(lines: Str, sentencing: Str = "2027-03-01") -> Offer {
  case_of("offer: A|{lines}", sentencing).offers[0]
}
