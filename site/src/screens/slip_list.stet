import ../desk
import ../forms/slip_form { NewSlipButton }
import ../parts/slip_table { SlipTable }
import ./layout { Layout }

pub view SlipList() at "/slips" in Layout {
  <title>"Slips · Return Book"</title>
  <header>
    <hgroup><h1>"Slips"</h1><p>"Every handover, purchase and loss."</p></hgroup>
    <NewSlipButton/>
  </header>
  <SlipTable listed={desk.current.slips}/>
}
