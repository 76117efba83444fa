@import "stet/look";

@palette { color: #5fd4e8 }

body {
  min-height: 100dvh;
  background:
    radial-gradient(60rem 45rem at 35% 48%, #15234a, transparent 75%),
    radial-gradient(40rem 30rem at 100% 0, #22164a80, transparent),
    #080d1c;
}

canvas { display: block; aspect-ratio: 1 }
#foam { width: 42rem }
