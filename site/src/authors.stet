// Names needn't be unique, so editors are shown each author's email address too.
import ../../src/desk

// Only an editor may ask for this.
pub view AuthorWithAddress(name: Text, author_id: Text) {
  live addresses = Server.desk.addresses([author_id])

  <Author name={name} address={@addresses?.get(author_id)}/>
}

// The address has a box of its own, so a name can't imitate it or turn its letters around.
pub view Author(name: Text, address: Text?) {
  <bdi class="author-name">{name}</bdi>
  if address is some(known) { " " <span class="address">{known}</span> }
}
