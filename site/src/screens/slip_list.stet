import ../desk
import ../forms/slip_form { NewSlipButton }
import ../parts/slip_table { SlipTable }
import ./layout { Layout }

pub view SlipList(only_disputed: Bool = false, only_ahead: Bool = false) at "/slips" in Layout {
  <title>"Slips · Return Book"</title>
  <header>
    <hgroup>
      <h1>"Slips"</h1>
      if only_ahead {
        <p>"Those that are dated or settled after today. " <a href="/slips">"Show all"</a></p>
      } else if only_disputed {
        <p>"Those that are in dispute. " <a href="/slips">"Show all"</a></p>
      } else {
        <p>"Every handover, purchase and loss."</p>
      }
    </hgroup>
    <NewSlipButton/>
  </header>
  if only_ahead {
    <SlipTable listed={desk.ahead} empty="No slip is dated or settled after today."/>
  } else {
    <SlipTable
      listed={desk.current.slips.filter(it => not only_disputed or it.status() == :disputed)}
      empty={if only_disputed { "No slip is in dispute." } else { "There are no slips yet." }}
    />
  }
}
