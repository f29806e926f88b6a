// What a visitor sees: what the board is for, and the form to sign in.
import icons { Icon }
import ./sign_in { SignInForm }

pub view Welcome() {
  <main class="welcome">
    <div class="pitch">
      <p class="name"><Icon name={icons.ship}/>"Next Ferry"</p>
      <h1>"Paid to take the next ferry"</h1>
      <ol>
        <li><b>"A sailing is overbooked."</b> " The loading officer posts the meters to free."</li>
        <li><b>"You name your price for waiting."</b> " No rival ever sees it."</li>
        <li><b>"The cheapest set of trucks waits."</b> " Each is owed just what it asked."</li>
      </ol>
      <Ferry/>
    </div>
    <SignInForm/>
  </main>
}

// A ferry leaves with a full deck, while one truck waits on the quay.
view Ferry() {
  <svg class="ferry" viewBox="0 0 600 170" aria-hidden="true">
    <path d="M440 20h26l4 26h-34z" fill="#ffc933"/>
    <path d="M420 44h100l18 22h-118zM420 66h128v42h-128z" fill="#f4f7fa"/>
    <path d="M432 55h84M432 80h104" stroke="#14538c" stroke-width="7" stroke-dasharray="10 6"/>
    <Truck x={205} y={76} color="#4aa3f0"/>
    <Truck x={311} y={76} color="#4aa3f0"/>
    <path d="M186 108h404l-42 54h-346z" fill="#f4f7fa"/>
    <path d="M191 124h386l-7 9h-376z" fill="#14538c"/>
    <path
      d="M0 152q25-12 50 0t50 0 50 0 50 0 50 0 50 0 50 0 50 0 50 0 50 0 50 0 50 0v18h-600z"
      fill="#2470b4"
    />
    <path d="M0 116h140v54h-140z" fill="#4a5866"/>
    <Truck x={18} y={84} color="#ffc933"/>
  </svg>
}

view Truck(x: Int, y: Int, color: Literal) {
  <g transform="translate({x} {y})">
    <rect width="72" height="24" rx="2" fill="#c9d8e6"/>
    <path d="M75 4h13l8 10v11h-21z" fill={color}/>
    for wheel in [10, 22, 66, 86] key wheel {
      <circle cx="{wheel}" cy="27" r="4" fill="#0c2a47" stroke="#c9d8e6" stroke-width="2"/>
    }
  </g>
}
