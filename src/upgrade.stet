// A route as earlier builds saved it, which is converted as the store is opened.
part of route

// Its fields and claims have to stay just as those builds had them. `test_climb` was the pass or
// the oldest failure, and `later_failures` had the other failures.
type RouteV1 {
  name: Name,
  proposer: Signature,
  plan: Line,
  revision: Int = 1,
  rulings: List<Ruling> = [],
  consent: Decision? = none,
  reviews: Map<Text, Decision> = Map(),
  test_climb: Decision? = none,
  later_failures: List<Decision> = [],
  survey: Survey? = none,
  is_withdrawn: Bool = false,
  new_neighbors: List<Text> = [],
  saved_encounters: Set<NewNeighbor> = Set(),
}
  claim every ruling in @rulings { ruling.by.member != @proposer.member }
  claim @consent?.by.member != @proposer.member and not @reviews.has(@proposer.member)
  claim if @test_climb is some(climb) {
    climb.by.member != @proposer.member and not @reviews.has(climb.by.member)
  }
  claim every climb in @later_failures {
    not climb.approves and climb.by.member != @proposer.member and not @reviews.has(climb.by.member)
  }
  claim @later_failures.is_empty() or @test_climb?.approves == false
  claim if @survey is some(survey) { survey.revision <= @revision }
  claim every ruling in @rulings {
    if ruling.survey_revision is some(number) {
      @survey is some(survey) and number <= survey.revision
    }
  }
  claim @new_neighbors.is_empty() or @survey?.revision == @revision

pub RouteV1 is store.Row

fn RouteV1.upgraded(take self) -> Route {
  // Some builds saved only the ids, and the plan is taken to have been clear of those.
  remembered = if @saved_encounters.is_empty() {
    Set.of(@new_neighbors.map(id => NewNeighbor { id }))
  } else {
    @saved_encounters
  }

  Route {
    name: @name,
    proposer: @proposer,
    plan: @plan,
    revision: @revision,
    rulings: @rulings,
    consent: @consent,
    reviews: @reviews,
    test_climbs: if @test_climb is some(oldest) { [oldest] + @later_failures } else { [] },
    survey: @survey,
    new_neighbors: NewNeighbors(@new_neighbors, remembered),
    is_withdrawn: @is_withdrawn,
  }
}
