// The ratings that every prediction comes from.
import fields
import icons { Icon }
import extra/data_table { Query }
import ../rules/arena { Character, Player, handle }
import ../rules/careers { Career, Snapshot, careers, ladder_at_end, points_of }
import ../rules/popularity { Picks }
import ../rules/ratings { Rated }
import ../rules/scope { Scope }
import ./cast { Name }
import ./figures { percent }
import ./rating_chart { RatingChart }

data Row {
  player: Player,
  rank: Int,
  name: Text,
  rating: Int,
  favorite: Character?,
  played: Int,
  win_rate: Int?,
}

Row is fields.Fields

fn row_for(rank: Int, career: Career) -> Row {
  played = career.record.played()
  Row {
    player: career.player,
    rank,
    name: handle(career.player),
    rating: points_of(career.rating),
    favorite: career.favorite,
    played,
    win_rate: if played > 0 { career.record.win_rate() } else { none },
  }
}

pub view Players(
  snapshots: List<Snapshot>,
  chosen: List<Rated>,
  picks: Picks,
  scope: Scope,
  on.narrow: Scope,
) {
  var wanted: Player? = none
  var query = Query { page_size: 8 }
  live ranking = careers(ladder_at_end(snapshots, scope.run?.last), chosen, picks)
  live rows = List.filled_by(@ranking.size, i => row_for(i + 1, @ranking[i]))
  live followed = @wanted else @ranking[0].player
  live columns = [
    data_table.column("rank", "#", numeric: true, searchable: false),
    data_table.column("name", "Player"),
    data_table.column("rating", "Rating", numeric: true, searchable: false),
    data_table.column("favorite", "Main"),
    data_table.column("played", "Played", numeric: true, searchable: false),
    data_table.column("win_rate", "Won", numeric: true, searchable: false),
    data_table.actions_column("Bench"),
  ]
  live table = data_table.table(
    @rows,
    row => row.name,
    @columns,
    @query,
    default_sort: "rank",
    on.query: @query = value,
  )

  <section class="panel" id="players">
    <header>
      <hgroup>
        <h2>"The ratings behind it"</h2>
        <p>
          "The bright line is "
          <strong class="singled-out">{handle(@followed)}</strong>
          ". Pick a name to follow someone else. "
          "The table's ratings are from the end of {if scope.run is some(run) { "update {run.last.label}" } else { "the season" }}."
        </p>
      </hgroup>
      <data_table.Search table={@table} label="Find a player"/>
    </header>
    <div class="pair level">
      <RatingChart snapshots={snapshots} followed={@followed} run={scope.run}/>
      <div class="ladder">
        <data_table.Table table={@table} label="Players" cards={false}>
          view cell(row, field) {
            match field {
              "name" => <button
                class="link"
                aria-pressed={row.player == @followed}
                on.click={@wanted = row.player}
              >
                {row.name}
              </button>
              "favorite" => if row.favorite is some(character) {
                <Name character={character}/>
              } else {
                "–"
              }
              "win_rate" => if row.win_rate is some(rate) { {percent(rate)} } else { "–" }
              "rating" => "{row.rating}"
              "played" => "{row.played.with_commas()}"
              "actions" => <BenchToggle
                player={row.player}
                scope={scope}
                on.narrow={on.narrow(value)}
              />
              else => "{@table.cell_text(row, field)}"
            }
          }
        </data_table.Table>
        <data_table.Footer table={@table}/>
      </div>
    </div>
  </section>
}

view BenchToggle(player: Player, scope: Scope, on.narrow: Scope) {
  live is_benched = scope.benched == player

  <button
    class="toggle ghost icon small"
    aria-label="{handle(player)} on the bench"
    aria-pressed={@is_benched}
    data-tip={if @is_benched { "Bring back" } else { "Bench" }}
    on.click={on.narrow(Scope { ..scope, benched: if @is_benched { none } else { player } })}
  >
    <Icon name={icons.user_minus}/>
  </button>
}
