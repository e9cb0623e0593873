Boards, clocks and a coach for two afternoons a week.
