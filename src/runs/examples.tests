// The headers and inputs that the worked examples share.
import /src/samples { header }

pub const report_header = "neighborhood,sales,trimmed,used,median,cod,prd,uniformity,equity\n"

pub const level_header =
  "neighborhood,sales,trimmed,used,median,lower,upper,level,relative,factor\n"

pub const list_header = "id,neighborhood,adjusted,ratio\n"

pub const one_outlier = header + """
  a,B,2023-06-01,100000,100000
  b,B,2023-06-01,100000,100000
  c,B,2023-06-01,100000,100000
  d,B,2023-06-01,100000,100000
  e,B,2023-06-01,100000,100000
  f,B,2023-06-01,100000,200000

  """

// An input whose sales share a date and a price. Each neighborhood comes with its assessed values.
pub fn sales_at(date: Str, price: Int, neighborhoods: [(Text, List<Int>)]) -> Text {
  var input: Text = header
  for (name, values) in neighborhoods {
    for index, assessed in values {
      input.add("{name.lower_ascii()}{index + 1},{name},{date},{price},{assessed}\n")
    }
  }

  input
}
