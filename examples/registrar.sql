-- A registrar's tables, rules and first records.

create table rooms (name text, capacity int, primary key (name));
create table sections (id int, course text, room text, credits int, primary key (id));
create table prerequisites (course text, needs text);
create table grades (student text, course text, score int, primary key (student, course));
create table enrollments (student text, section int, waiting bool, primary key (student, section));

-- No enrollment without a pass in each of the course's prerequisites.
create rule prerequisite as
  select * from enrollments e
  join sections s on s.id = e.section
  join prerequisites p on p.course = s.course
  where not exists (
    select * from grades g where g.student = e.student and g.course = p.needs and g.score >= 60);

-- No section larger than its room. Students on the waiting list don't take a seat.
create rule room_size as
  select * from sections s join rooms r on r.name = s.room
  where (select count(*) from enrollments e where e.section = s.id and not e.waiting) > r.capacity;

-- Nobody takes more than 12 credits. `s.credits > 0` tells the engine that dropping a section can't
-- raise the sum.
create rule credit_limit as
  select * from enrollments e
  where (select sum(s.credits) from enrollments taken join sections s on s.id = taken.section
         where taken.student = e.student and s.credits > 0) > 12;

begin;
insert into rooms values ('Attic', 2), ('Hall', 200);
insert into sections values (1, 'Algebra', 'Hall', 4), (2, 'Calculus', 'Attic', 4);
insert into prerequisites values ('Calculus', 'Algebra');
insert into grades values ('Ann', 'Algebra', 91), ('Bo', 'Algebra', 75), ('Cy', 'Algebra', 68);
insert into enrollments values ('Ann', 2, false), ('Bo', 2, false), ('Di', 1, false);
commit;
