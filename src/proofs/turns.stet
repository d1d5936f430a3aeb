// How long a node has really gone unanswered, which is what bounds its patience.
part of turns

// How many asks have been sent since a part last arrived, and the most that there have ever been.
spec data Silence { current: Int, longest: Int }

spec fn Silence.after_ask(self) -> Silence {
  Silence { current: @current + 1, longest: max(@longest, @current + 1) }
}

spec fn Silence.after_part(self) -> Silence { Silence { ..self, current: 0 } }
