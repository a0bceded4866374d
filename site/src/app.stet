// The page: a canvas that fills the window, with the words and controls that lie over it.
import browser
import ./page/dialogs { Dialog }
import ./page/guide { Guide }
import ./page/help { Help }
import ./page/labels { Labels }
import ./page/logbook { LogbookDialog }
import ./page/message
import ./page/postcard { Postcard }
import ./page/session
import ./page/timetable { Timetable }
import ./page/toolbar { Toolbar }
import ./rules/post { Post }
import ./world/hand { Hand }

// A bag is delivered by hand only when the pointer is lifted, or by D.
claim never uses Post.deliver except [Hand.release, session.deliver_in_spotlight]
claim never uses Hand.release except [session.release]

view Page() {
  <main
    class="dark"
    class.slim={session.layout.is_slim()}
    class.low={session.layout.is_low()}
    on.keydown={toolbar.press(event)}
  >
    <canvas
      role="img"
      aria-label="Six clubs on islands at night, with mailbags flying between them"
      class.grabbable={session.hand.target(session.world) != :nothing}
      on.pointerdown={session.press(event)}
      on.pointermove={session.move(event)}
      on.pointerup={session.release(event)}
      on.pointercancel={session.lose(event)}
      on.pointerleave={session.lose(event)}
      on.mount={await session.play(element)}
    ></canvas>
    if session.has_gpu == true {
      <Labels/>
      if session.spotlight.subject is some(subject) { <Postcard subject={subject}/> }
    }
    if session.has_gpu == true or message.is_showing { <Guide/> }
    <hgroup class="masthead">
      <h1>"The Reply Came First"</h1>
      if session.layout.wording.has_subtitle {
        <p>"Six clubs play by post. A card that outruns what it answers has to wait."</p>
      }
    </hgroup>
    <Toolbar/>
    if dialogs.current is some(dialog) { <OpenDialog dialog={dialog}/> }
    if session.has_gpu == false { <p class="no-gpu" role="alert">"This page needs WebGPU."</p> }
  </main>
}

view OpenDialog(dialog: Dialog) {
  match dialog {
    :routes => <Timetable on.close={dialogs.close()}/>
    :help => <Help on.close={dialogs.close()}/>
    :logbook(start) => <LogbookDialog
      world={session.world}
      start={start}
      on.verdict={session.note_verdict()}
      on.close={dialogs.close()}
    />
  }
}
