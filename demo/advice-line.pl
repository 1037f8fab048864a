#!/usr/bin/env perl
# A pretend advice line to watch: advice-line.pl [SECONDS [WORKERS]]
# Its workers rewrite their titles as they take calls, and the first one gets stuck in a lookup.
# It ends by itself after SECONDS, or at SIGTERM.
use strict;
use warnings;

my $seconds = shift // 30;
my $workers = shift // 8;
my @callers = ('Amina Yusuf', 'Joseph', 'Grace Wanjiku Otieno', 'baraka', '+254-700-123456');
my @crops = qw(maize beans cassava);

sub pick { $_[rand @_] }

sub stay {
  my ($title, $time) = @_;
  $0 = "advice: $title";
  select undef, undef, undef, $time * (0.7 + rand 0.6);
}

sub work {
  my ($number) = @_;
  for (my $served = 0; ; $served++) {
    my ($call, $caller) = ($number * 10_000 + $served, pick @callers);
    stay "idle ($served served)", 0.3;
    stay "ringing call=$call", 0.15;
    next if rand() < 0.15;

    stay "talking to $caller call=$call", 0.3;
    if (rand() < 0.6 or $number == 1) {
      stay 'looking up ' . pick(@crops) . " call=$call", $number == 1 && $served > 0 ? 2 * $seconds : 0.2;
      stay "talking to $caller call=$call", 0.2;
    }
    stay "saving notes call=$call", 0.15;
  }
}

my @children;
for my $number (1 .. $workers) {
  my $pid = fork // die "can't fork: $!";
  if ($pid == 0) {
    alarm $seconds;
    work $number;
  }
  push @children, $pid;
}

$SIG{TERM} = sub { kill TERM => @children };
waitpid $_, 0 for @children;
