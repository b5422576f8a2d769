// What a visitor sees: what the board is for, and the form to sign in.
import icons { Icon }
import ./sign_in { SignInForm }

pub view Welcome() {
  <main>
    <div class="pitch">
      <h1>"Keys When the River Rises"</h1>
      <p class="lead">
        "Away when the water comes? Let a flood warden you trust go in and fit your door barriers. Your key box code stays locked until the river says otherwise."
      </p>
      <ul>
        <li>
          <Icon name={icons.users}/>
          <p><b>"You choose who."</b> " Only the wardens you pick can ever see your code."</p>
        </li>
        <li>
          <Icon name={icons.waves}/>
          <p><b>"The river decides when."</b> " It opens when the gauge reaches your level."</p>
        </li>
        <li>
          <Icon name={icons.eye}/>
          <p><b>"You see who looked."</b> " Every viewing is recorded, and you're told."</p>
        </li>
      </ul>
    </div>
    <SignInForm/>
  </main>
  <Riverbank/>
}

view Riverbank() {
  <svg
    class="riverbank"
    viewBox="0 0 1600 190"
    preserveAspectRatio="xMidYMax slice"
    aria-hidden="true"
  >
    <path class="hill" d="M0 120Q260 40 560 96T1120 84T1600 70V190H0Z"/>
    <path class="wall" d="M930 140V44h8v8h8v-8h10v8h8v-8h8v50h58l16 18v28Z"/>
    <path class="door" d="M945 78v-9a6 6 0 0 1 12 0v9ZM943 140v-18a8 8 0 0 1 16 0v18Z"/>
    for left in [250, 340, 560, 650, 740, 1130, 1300] {
      <g transform="translate({left} 70)">
        <path class="wall" d="M4 70V30h68v40ZM52 0h8v16h-8Z"/>
        <path class="roof" d="M-2 32L14 8h48l16 24Z"/>
        <path class="door" d="M32 70V44h13v26Z"/>
        <path class="window" d="M13 42h11v11H13ZM53 42h11v11H53Z"/>
      </g>
    }
    <path
      class="far-water"
      d="M0 140q100-14 200 0t200 0t200 0t200 0t200 0t200 0t200 0t200 0V190H0Z"
    />
    <path class="water" d="M0 160q100 14 200 0t200 0t200 0t200 0t200 0t200 0t200 0t200 0V190H0Z"/>
  </svg>
}
