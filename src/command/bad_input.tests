// Scenarios and options that the command rejects, and odd ones that it accepts.
import server/scenarios
import ./harness { certify, expect_bad_option, expect_output, output_of, rejected, shop_output }

test "bad input exits with 2, and simulates nothing" with scenarios {
  expect certify("run shop.txt", shop_file: [u8('\n'), 255])
    == rejected("line 2: the line isn't UTF-8")
  expect certify("run x") == rejected("\"x\": no such file or folder")
  expect certify("run", "nodes two") == rejected("line 1: 'two' isn't a number of nodes")
  expect_bad_option("loss", "100")
  expect_bad_option("delay", "0")
}

test "--retries is from 0 to 100" with scenarios {
  expect output_of("run shop.txt --rows --retries 0") == shop_output
  expect_bad_option("retries", each("101", "-1", "1.5", "many"))
}

test "--timeout is from 1 to 4,294,967,295" with scenarios {
  expect certify("run shop.txt --timeout 1").exit_code == 0
  expect output_of("run shop.txt --rows --timeout 4294967295") == shop_output
  expect_bad_option("timeout", each("0", "4294967296", "-1", "1.5", "200ms"))
}

test "a transaction can't have the name of a retry" with scenarios {
  script = """
    table items
    at 0 run buy on n1: insert items/pen
    at 5 run buy#2 on n1: insert items/ink
    """
  expect certify("run --retries 1", script)
    == rejected("line 3: 'buy#2' isn't a name of letters, digits and underscores")
}

test "a malformed check is bad input" with scenarios {
  script = """
    table users name credit:number
    at 0 run a on n1: check users/1 credit>=1
    at 5 run b on n1: check users/1 name>=Ann
    """
  expect certify("run", script) == rejected("line 3: >= needs a number column")
}

test "a doubled = in a check is bad input, and charges nobody twice" with scenarios {
  script = """
    table orders state charges:number
    at 0 run setup on n1: insert orders/1 state=paid charges=1
    at 500 run pay on n1: check orders/1 state{each("!==", "==")}paid; update orders/1 state=paid charges+=1
    """
  expect certify("run", script) == rejected("line 3: the value '=paid' can't begin with =")
}

test "a no-break space between two values is bad input" with scenarios {
  script = """
    table users name email:unique
    at 0 run a on n1: insert users/1 name=Ann\u{a0}email=a
    at 500 run b on n1: insert users/2 email=a
    """
  expect certify("run", script)
    == rejected("line 2: the line has a no-break space (U+00A0), which isn't a space or a tab")
}

test "a file whose lines end in a lone CR is bad input, though it starts with a comment"
    with scenarios {
  expect certify("run", "# A shop\rtable items\rat 0 run a on n1: insert items/pen\r")
    == rejected("line 1: a carriage return (CR) has text after it; end lines with LF or CRLF")
}

test "CRLF, tabs, a no-break space in a comment and a later = in a value are fine" with scenarios {
  script = """
    # Zoë\u{a0}signs up\r
    nodes 1\r
    table users name token:unique\r
    at 0 run a on n1: insert users/1\tname=Zoë token=YQ==\r
    at 10 run b on n1: check users/1 token=YQ== name!=a=b\r

    """
  output = """
         0 ms  commit  a on n1
        10 ms  commit  b on n1
       100 ms  prune   history through commit 2: 2 dropped, 0 kept

    users/1 name=Zoë token=YQ==

    2 committed, 0 aborted, 0 refused, 0 lost.
    The network dropped 0 of 0 messages.
    Every node reached the same verdicts, and has the same rows.
    """
  expect_output("run --rows", script, output)
}
