// Where a coordinator brings in a sheet of barbers.
import calls { Seen }
import icons { Icon }
import page { Files, Window }
import router
import uploads
import widgets/toasts
import ../../src/account
import ../../src/imports { Preview }
import ./import_preview { PreviewOf, tally }
import ./layout { BackLink, Shell }

view ImportScreen() at "/barbers/import" in Shell {
  live is_coordinator = await Server.account.is_coordinator()

  <title>"Import barbers"</title>
  <BackLink href="/barbers">"All barbers"</BackLink>
  <header><h1>"Import barbers"</h1></header>
  if @is_coordinator { <Importer/> } else { <p>"Only a coordinator can import barbers."</p> }
}

// `is_fresh` says that this replaces a preview that was out of date.
data Previewed { sheet: Text, preview: Preview, is_fresh: Bool }

view Importer() {
  var sheet = ""

  // This doesn't follow other people's changes, so that what's confirmed is what was read.
  var previewed: Previewed? = none

  fn show_preview(text: Text, is_fresh: Bool = false) {
    @previewed = none
    preview = await Server.imports.preview(text)
    @previewed = Previewed { sheet: text, preview, is_fresh }
    Window.scroll_to("preview")
  }

  fn choose(files: List<File>) {
    file = files.first() else return
    @previewed = none
    text = await Files.read_text(file)
      else fail calls.invalid("That file can't be read. Save it as CSV UTF-8, or paste its rows.")
    @sheet = text
    await show_preview(text)
  }

  fn confirm(shown: Previewed) {
    // allow(unchecked-edit): no refresh changes a preview, since it's kept in a var.
    await Server.imports.confirm(shown.sheet, Seen.of(shown.preview.rows)) catch e {
      if e.code != "changed_elsewhere" { fail e }
      return await show_preview(shown.sheet, is_fresh: true)
    }

    toasts.show("Imported: {tally(shown.preview.rows)}.", kind: :success)
    router.push("/barbers")
  }

  live current = if @previewed?.sheet == @sheet { @previewed } else { none }

  <Instructions/>

  // A sheet has phone numbers, so it isn't kept on the device.
  <form class="import-form" data-never-store="" on.submit={await show_preview(@sheet)}>
    <label>
      "Rows from a spreadsheet"
      <textarea value={edit @sheet} wrap="off" spellcheck="false" required></textarea>
    </label>
    <footer>
      <button class.primary={@current is none}>"Preview"</button>
      <uploads.FileButton
        accept=".csv,.tsv,.txt,text/csv"
        multiple={false}
        on.files={await choose(value)}
      >
        <Icon name={icons.file_up}/>"Choose a CSV file"
      </uploads.FileButton>
    </footer>
  </form>
  if @current is some(shown) {
    <PreviewOf preview={shown.preview} is_fresh={shown.is_fresh} on.confirm={await confirm(shown)}/>
  }
}

const example = """
  Name,Phone,Rest days,Last asked,Asked,Came
  Malik,555 0101,30,2027-02-20,4,3
  "Diaz, Nina",,,,,
  """

view Instructions() {
  <p>
    "Paste rows from a spreadsheet, or choose a CSV file, with up to 1,000 barbers. You'll see a preview before anything is saved. For example:"
  </p>
  <pre>{example}</pre>
  <ul>
    <li>
      "Start with the headings, in any order and capitals: Name, Phone, Email, Rest days, Note, Last asked, Asked and Came. Only Name is required."
    </li>
    <li>
      "Cells are separated by tabs if the headings are, and otherwise by commas. They may be in quotes. Empty rows and spaces around cells are ignored."
    </li>
    <li>
      "A name can have 100 characters, a phone number 40 and a note 500. Helpers see the note. Rest days are from 0 to 999, and a new barber gets 28 if that's blank."
    </li>
    <li>
      "Last asked, Asked and Came are for days that aren't in the app. Write a date as 2027-02-20, no later than today. Give both counts or neither, from 0 to 999, with Came at most Asked. If Asked is above 0, they need a date."
    </li>
    <li>
      "A name that's already listed updates that barber. A blank cell changes nothing, the longer rest and the later date are kept, and other cells replace what's saved."
    </li>
  </ul>
}
