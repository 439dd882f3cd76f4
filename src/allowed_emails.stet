// Who may sign up. It makes no difference to an account that already exists.
import settings
import smtp
import unicode
import server/account

// Without a list, anyone may.
pub type AllowedEmails { addresses: List<Text>? }

pub fn from_settings() -> AllowedEmails {
  AllowedEmails {
    addresses: settings.parsed("ALLOWED_EMAILS", parse, "email addresses separated by commas"),
  }
}

fn parse(setting: Str) -> List<Text>? {
  entries = setting.split(',').map(entry => "{entry.trim()}")
  if entries.all(is_address) { entries } else { none }
}

fn is_address(text: Str) -> Bool {
  account.is_email(text) and smtp.Address.parse_international(text) is not none
}

pub fn AllowedEmails.has(self, email: Str) -> Bool {
  addresses = @addresses else return true
  addresses.any(address => differ_only_in_case(address, email.trim()))
}

// One conversion alone would take a stranger's address for an allowed one, since the Kelvin sign
// becomes k in lower case, and a dotless i becomes I in upper case.
fn differ_only_in_case(a: Str, b: Str) -> Bool {
  unicode.lower(a) == unicode.lower(b) and unicode.upper(a) == unicode.upper(b)
}
