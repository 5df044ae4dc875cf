// The people on a job. A phone number is blank if it's unknown, or not for this reader.
import ./words { Party }

pub data Contact { name: Text, phone: Text, is_reader: Bool = false }

// `tenants` is by user id.
pub data Contacts { plumber: Contact, boss: Contact, owner: Contact, tenants: Map<Text, Contact> }

pub fn Contacts.get(self, party: Party) -> Contact {
  match party {
    :boss => @boss
    :owner | :owner_at_home => @owner
    :tenant(id) => @tenants.get(id) else panic("a job lists each of its tenants")
  }
}
