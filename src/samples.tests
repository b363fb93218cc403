// Builds small surveys for other modules' tests.
import ./sites { Site }
import ./survey { Survey }

// B is as Unity would write it, and the marker M faces east.
pub const scans = "scan,unit,axes\nA,m,RFU\nB,cm,RUF\nC,mm,RUB\nD,ft,RFU\n"
pub const markers = "marker,east,north,up,heading\nM,100,200,10,90\nN,110,200,10,0\n"
pub const link_columns = "link,scan,reference,x,y,z,rotation,error_mm\n"
pub const columns_with_reason = "link,scan,reference,x,y,z,rotation,error_mm,discard_reason\n"

pub fn site_with(links: [Str]) -> Site {
  Site.solve(Survey.read(scans, markers, link_columns + links.join("\n")))
}

// The hall and the crypt share a wall, and the pit is below the hall.
pub const chamber_table = """
  chamber,floor,ceiling,outline
  hall,10,13,110 200; 114 200; 114 204; 110 204
  crypt,10,13,114 200; 118 200; 118 204; 114 204
  pit,5,9,110 200; 114 200; 114 204; 110 204
  """
