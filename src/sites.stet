// Follows the chosen chains, to find where each frame stands in the site.
import ./chains { Chain, Edge, Step }
import ./placements { Placement }
import ./poses { Pose }
import ./sheets { Invalid }
import ./survey { Link, Survey }

// A frame's site position, and the chain that gave it. The chain's edges are the survey's links.
pub data Anchor { chain: Chain, pose: Pose, placement: Placement }

pub type Site { pub readonly survey: Survey, pub readonly anchors: List<Anchor?> }
  claim @anchors.size == @survey.frames.size
  // The chains are the chosen ones, which are proved to lead to a marker and to be the best.
  claim @anchors.map(anchor => anchor?.chain)
    == chains.choose(marker_flags(@survey), edges(@survey))
  // A marker stays where it was put.
  claim every frame in 0..@anchors.size {
    if @survey.frames[frame].fixed is some(pose) {
      @anchors[frame] is some(anchor) and identical(anchor.pose, pose) and anchor.chain.last is none
    }
  }
  // A scan stands where its chain's last link puts it, starting from the frame before it.
  claim every frame in 0..@anchors.size {
    if @survey.frames[frame].fixed is none and @anchors[frame] is some(anchor) {
      anchor.chain.last is some(step)
        and @anchors.get(step.previous) is some(some(before))
        and leads_to(@survey.links, step, before.pose, frame, anchor.pose)
    }
  }
  // If a chain reaches one end of a link, one reaches the other.
  claim every link in @survey.links {
    link.scan < @anchors.size
      and link.reference < @anchors.size
      and (@anchors[link.scan] is none) == (@anchors[link.reference] is none)
  }
  // A frame's points are placed by that same pose.
  claim every frame in 0..@anchors.size {
    if @anchors[frame] is some(anchor) {
      Placement.of(anchor.pose) is some(placement) and identical(anchor.placement, placement)
    }
  }

// Whether a step that starts at the pose `start` arrives at the frame, with the pose `end`.
pub spec fn leads_to(links: [Link], step: Step, start: Pose, frame: Int, end: Pose) -> Bool {
  link = links.get(step.edge) else return false
  if link.reference == step.previous and link.scan == frame {
    identical(end, poses.compose(start, link.pose))
  } else {
    link.scan == step.previous
      and link.reference == frame
      and identical(end, poses.compose(start, link.pose.inverse()))
  }
}

pub fn Site.solve(take survey: Survey) -> Site {
  // A frame has a site position exactly when it has a chain, and that's the chain that it records.
  claim if succeeds {
    identical(result.survey, old survey)
      and result.anchors.map(anchor => anchor?.chain)
        == chains.choose(marker_flags(old survey), edges(old survey))
  }

  chosen = chains.choose(marker_flags(survey), edges(survey))
  site_poses = follow(survey, chosen)
  var anchors = List<Anchor?>()
  for frame, chain in chosen {
    invariant anchors.size == frame
      and every done in 0..frame { anchors[done]?.chain == chosen[done] }
    invariant every done in 0..frame {
      if anchors[done] is some(anchor) {
        site_poses[done] is some(followed) and identical(anchor.pose, followed)
      }
    }

    if chain is some(found) {
      pose = site_poses[frame] else panic("every chain was followed")
      placement = Placement.of(pose) else fail too_far(survey.frames[frame].name)
      anchors.push(Anchor { chain: found, pose, placement })
    } else {
      anchors.push(none)
    }
  }

  Site { survey, anchors }
}

pub fn Site.unanchored_scans(self) -> List<Text> {
  claim result == range_list(0, @anchors.size)
    .filter(frame => @anchors[frame] is none)
    .map(frame => @survey.frames[frame].name)
  claim result.is_empty() == @anchors.all(anchor => anchor is not none)

  var names = List<Text>()
  for number, frame in @survey.frames {
    if @anchors[number] is none { names.push(frame.name) }
  }

  names
}

pub fn marker_flags(survey: Survey) -> List<Bool> {
  claim result.size == survey.frames.size
  claim every number, frame in survey.frames { result[number] == (frame.fixed is not none) }

  survey.frames.map(frame => frame.fixed is not none)
}

pub fn edges(survey: Survey) -> List<Edge> {
  // The search sees every link, with the square of its stated error.
  claim result.size == survey.links.size
  claim every number, link in survey.links {
    link.joins(result[number].a, result[number].b)
      and result[number].variance == link.error_micrometres * link.error_micrometres
  }

  survey.links.map(link => Edge { a: link.scan, b: link.reference, variance: link.variance() })
}

// Takes the shorter chains first, so that each one starts from a frame that has its pose.
fn follow(survey: Survey, chosen: [Chain?]) -> List<Pose?> {
  proved require chosen.size == survey.frames.size
  proved require every frame in 0..chosen.size {
    if chosen[frame]?.last is some(step) {
      survey.frames[frame].fixed is none
        and survey.links.get(step.edge) is some(link)
        and link.joins(step.previous, frame)
    }
  }

  claim result.size == chosen.size
  claim every frame in 0..chosen.size { is_followed(survey, chosen, result, frame) }

  var order = List.filled_by(chosen.size, frame => frame)
  order.sort_by(frame => chosen[frame]?.length else 0)

  var site_poses = survey.frames.map(frame => frame.fixed)
  for frame in order {
    invariant site_poses.size == chosen.size
    invariant every each in 0..chosen.size { is_followed(survey, chosen, site_poses, each) }

    step = chosen[frame]?.last else continue
    start = site_poses[step.previous] else panic("the shorter chain came first")
    link = survey.links[step.edge]
    pose = if link.scan == frame { link.pose } else { link.pose.inverse() }
    site_poses[frame] = poses.compose(start, pose)
  }

  site_poses
}

spec fn is_followed(survey: Survey, chosen: [Chain?], site_poses: [Pose?], frame: Int) -> Bool {
  require 0 <= frame < chosen.size,
    survey.frames.size == chosen.size,
    site_poses.size == chosen.size

  step = chosen[frame]?.last else return identical(site_poses[frame], survey.frames[frame].fixed)
  end = site_poses[frame] else return true
  site_poses.get(step.previous) is some(some(start))
    and leads_to(survey.links, step, start, frame, end)
}

fn too_far(scan: Str) -> Invalid {
  Invalid { message: "links.csv: the chain to \"{scan}\" ends beyond 10,000 km" }
}

// Returns the combined error of the anchor's chain.
pub fn Anchor.error_mm(self) -> F64 { F64(@chain.variance).sqrt() / 1000.0 }
