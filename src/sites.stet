// Follows the chosen chains, to find where each frame stands in the site.
import ./chains { Chain, Edge, Variance }
import ./placements { Placement }
import ./poses { Pose }
import ./sheets { Invalid }
import ./survey { Link, Survey }

// A frame's site position, and the chain that gave it. The chain's edges are the survey's links.
pub data Anchor { chain: Chain, pose: Pose, placement: Placement }

pub type Site { pub readonly survey: Survey, pub readonly anchors: List<Anchor?> }

pub fn Site.solve(take survey: Survey) -> Site {
  // A frame has a site position exactly when it has a chain, and that's the chain that it records.
  claim if succeeds {
    identical(result.survey, old survey)
      and result.anchors.map(anchor => anchor?.chain)
        == chains.choose(marker_flags(old survey), edges(old survey))
  }

  chosen = chains.choose(marker_flags(survey), edges(survey))
  site_poses = follow(survey, chosen)
  var anchors = List<Anchor?>()
  for frame, chain in chosen {
    invariant anchors.size == frame
      and every done in 0..frame { anchors[done]?.chain == chosen[done] }

    if chain is some(found) {
      pose = site_poses[frame] else panic("every chain was followed")
      placement = Placement.of(pose) else fail too_far(survey.frames[frame].name)
      anchors.push(Anchor { chain: found, pose, placement })
    } else {
      anchors.push(none)
    }
  }

  Site { survey, anchors }
}

pub fn Site.unanchored_scans(self) -> List<Text> {
  var names = List<Text>()
  for number, frame in @survey.frames {
    if @anchors[number] is none { names.push(frame.name) }
  }

  names
}

fn marker_flags(survey: Survey) -> List<Bool> {
  survey.frames.map(frame => frame.fixed is not none)
}

fn edges(survey: Survey) -> List<Edge> {
  survey.links.map(link => Edge { a: link.scan, b: link.reference, variance: variance_of(link) })
}

fn variance_of(link: Link) -> Variance {
  i128(link.error_micrometres) * i128(link.error_micrometres)
}

// Takes the shorter chains first, so that each one starts from a frame that has its pose.
fn follow(survey: Survey, chosen: [Chain?]) -> List<Pose?> {
  var order = List.filled_by(chosen.size, frame => frame)
  order.sort_by(frame => chosen[frame]?.length else 0)

  var site_poses = survey.frames.map(frame => frame.fixed)
  for frame in order {
    step = chosen[frame]?.last else continue
    start = site_poses[step.previous] else panic("the shorter chain came first")
    link = survey.links[step.edge]
    pose = if link.scan == frame { link.pose } else { link.pose.inverse() }
    site_poses[frame] = poses.compose(start, pose)
  }

  site_poses
}

fn too_far(scan: Str) -> Invalid {
  Invalid { message: "links.csv: the chain to \"{scan}\" ends beyond 10,000 km" }
}

// Returns the combined error of the anchor's chain.
pub fn Anchor.error_mm(self) -> F64 { F64(@chain.variance).sqrt() / 1000.0 }
