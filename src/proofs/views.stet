// The views that really happened, which claims hold the nodes' sketches against.
import ../ids { NodeId }
import ../sketch { Entry }

// A view at a node. No node keeps these.
pub data View { node: NodeId, entry: Entry }

// Any number of views, even more than a program could hold.
pub spec data Views { list: List<View> }

pub spec fn Views.and_then(self, view: View) -> Views { Views { list: @list + [view] } }

// Whether one of these views outdoes `probe`, or is the same.
pub spec fn is_real(probe: Entry, views: Views) -> Bool {
  any view in views.list {
    view.entry.register == probe.register
      and view.entry.mark.rank >= probe.mark.rank
      and view.entry.mark.seen >= probe.mark.seen
  }
}
