// How to reach a barber.
import icons { Icon }
import ../../src/barbers { Reach }

pub view ContactLinks(contact: Reach) {
  <p class="row contact">
    if not contact.phone.is_blank() {
      <a href={Href.tel(contact.phone)}><Icon name={icons.phone}/>{contact.phone}</a>
    }
    if contact.email is some(address) {
      <a href={safe_href("mailto:{address}")}><Icon name={icons.mail}/>"{address}"</a>
    }
    if contact.phone.is_blank() and contact.email is none {
      <span class="muted">"There's no phone number or email address on the list."</span>
    }
  </p>
}
