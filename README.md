# cutplan

Plans how to cut stock lengths into ordered pieces, and proves how few lengths any plan could use.

    stet build -o tmp/cutplan
    tmp/cutplan --help
