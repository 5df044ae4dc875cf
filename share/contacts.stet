// The people on a job. A phone number is blank if it's unknown, or not for this reader.
import ./words { Party }

pub data Contact { name: Text, phone: Text, is_reader: Bool = false }
pub data Contacts { plumber: Contact, boss: Contact, owner: Contact, tenant: Contact }

pub fn Contacts.get(self, party: Party) -> Contact {
  match party {
    :boss => @boss
    :owner => @owner
    :tenant => @tenant
  }
}
