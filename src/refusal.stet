// Why a step on a route is refused. A case's name is the error code that a client sees.
import error

pub table Refusal | status: u16 | message: Literal {
  closed_area     | 409         | "the line enters an area that the village has closed"
}

pub fn Refusal.error(self) -> error.Error { error.new(@status, "{@message}", code: "{self}") }
