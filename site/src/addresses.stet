// People may share a name, so the desk shows each one's email address too.

// By account id. The sample's members have none.
pub type Addresses = Map<Text, Text>

// The name is isolated, so that one with a right-to-left mark in it can't reorder the address.
pub view NameAndAddress(name: Str, address: Text?) {
  <bdi>{name}</bdi>
  if address is some(email) { " " <span class="address">{email}</span> }
}
