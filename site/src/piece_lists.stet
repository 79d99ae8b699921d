// All of one student's pieces, under their kinds.
import locale
import ../../share/standing { Piece, Standing }
import ./bundle_card { KindHeading }
import ./status_badge { StatusBadge }

pub view PieceLists(
  standing: Standing,
  title: view(Piece),
  actions: view(Piece) = view(_piece) {},
) {
  if standing.pieces.is_empty() { <p class="empty">"No assignments have been posted yet."</p> }
  for kind in standing.scheme.kinds if standing.pieces.any(piece => piece.kind == kind.id) {
    <section>
      <KindHeading scheme={standing.scheme} kind={kind}/>
      <ul class="list">
        for piece in standing.pieces if piece.kind == kind.id {
          <li>
            <div>
              title(piece)
              if piece.due is some(due) {
                <small>
                  "Due {locale.date_time(due)}"
                  if piece.extension == due { " (extended)" }
                </small>
              }
            </div>
            actions(piece)
            <StatusBadge status={piece.status}/>
          </li>
        }
      </ul>
    </section>
  }
}
