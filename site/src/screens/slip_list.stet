import ../desk
import ../forms/slip_form { NewSlipButton }
import ../parts/slip_table { SlipTable }
import ./layout { Layout }

pub view SlipList(only_disputed: Bool = false) at "/slips" in Layout {
  <title>"Slips · Return Book"</title>
  <header>
    <hgroup>
      <h1>"Slips"</h1> if only_disputed {
        <p>"Those that are in dispute. " <a href="/slips">"Show all"</a></p>
      } else {
        <p>"Every handover, purchase and loss."</p>
      }
    </hgroup>
    <NewSlipButton/>
  </header>
  <SlipTable
    listed={desk.current.slips.filter(it => not only_disputed or it.status() == :disputed)}
    empty={if only_disputed { "No slip is in dispute." } else { "There are no slips yet." }}
  />
}
